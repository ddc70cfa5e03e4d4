.theater { position: relative; container-type: inline-size; user-select: none; -webkit-user-select: none; }

.theater > svg { display: block; width: 100%; height: auto; border-radius: 14px; }
