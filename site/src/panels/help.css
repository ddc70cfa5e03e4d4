.help { width: min(38rem, 94vw); line-height: 1.4; }

h2 { color: var(--brass); font-size: 1.7rem; outline: none; }
ol { display: grid; gap: 6px; padding-left: 1.3rem; }
strong { color: var(--brass); }
