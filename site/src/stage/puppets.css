.ghost-limb { opacity: 0.4; filter: grayscale(1) brightness(2.2); }
.ghost-limb .snore { display: none; }
