.theater { position: relative; user-select: none; -webkit-user-select: none; }

.theater > svg { display: block; width: 100%; height: auto; border-radius: 14px; }

.caption {
  position: absolute;
  inset: auto 4% 1.5%;
  width: fit-content;
  margin: 0 auto;
  padding: 5px 14px;
  border-radius: 10px;
  background: #140e20e0;
  text-align: center;
  pointer-events: none;
}

.caption:empty { padding: 0; }

.caption em { font-family: var(--font-heading); font-size: clamp(1rem, 1.6vw, 1.45rem); line-height: 1.2; }
