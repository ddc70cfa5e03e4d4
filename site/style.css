@import "stet/look";

@palette { color: #8a63d2 }

:root {
  --font-size: 15px;
  --font-heading: "Iowan Old Style", "Palatino Linotype", Palatino, Georgia, "Liberation Serif", serif;
  --brass: #f0c060;
  --night: #1a1329;
  --panel: #281f3c;
  --alarm: #ff5d5d;
  --applause: #7ddc8f;
  --practice: #6a43b8;
}

body { background: var(--night); }
h2 { font-family: var(--font-heading); }

/* Each movement has a color, which its buttons and its strings share. */
.by-shrug { --thread: #ffa3cf; }
.by-tip { --thread: #ffd866; }
.by-kick { --thread: #62e0d0; }
.by-stomp { --thread: #a9b8ff; }

.panel {
  display: grid;
  grid-template-columns: minmax(0, 1fr);
  gap: 10px;
  padding: 14px;
  border: 1px solid #ffffff14;
  border-radius: 14px;
  background: var(--panel);
}

.panel > header { display: flex; align-items: center; gap: 6px; }
.panel h2 { margin: 0 auto 0 0; font-size: 1.25rem; }
.panel p { margin: 0; }

.aside { color: var(--muted-foreground); font-size: 0.85rem; }

button.primary { border-color: transparent; background: var(--brass); color: #2a1a06; font-weight: 700; }
button.primary:hover { background: #ffd67e; }

/* A peg's tooltip may lie over another peg, and mustn't take its press. */
.click-through { pointer-events: none; }

dialog { border: 1px solid #ffffff24; background: var(--panel); }

.coin {
  display: inline-grid;
  place-items: center;
  box-sizing: border-box;
  width: var(--size, 7px);
  height: var(--size, 7px);
  border: 1px solid #ffffff50;
  border-radius: 50%;
}

.coin.won { border-color: #ffe9a8; background: radial-gradient(circle at 35% 30%, #ffe9a8, #e0a030); }

@media (max-width: 479px), (max-height: 519px) {
  .panel { padding: 12px 8px; }
}
