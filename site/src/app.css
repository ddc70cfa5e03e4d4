.page {
  --muted-foreground: #b9aecd;
  min-height: 100dvh;
  padding: 0 16px 16px;
  background: none;
}

.masthead { display: flex; justify-content: space-between; max-width: 1700px; margin: auto; align-items: center; gap: 8px 16px; min-height: 60px; }
.masthead h1 { margin: 0; color: var(--brass); font-size: 1.55rem; }

.workbench {
  display: grid;
  grid-template-columns: minmax(280px, 340px) minmax(0, calc((100dvh - 140px) * 960 / 880)) 396px;
  justify-content: center;
  align-items: start;
  gap: 16px;
  margin: 0;
  padding: 0;
}

.column { display: grid; grid-template-columns: minmax(0, 1fr); gap: 12px; }

.prompt-box { grid-template-columns: minmax(0, 1fr) auto; align-items: start; }
.prompt-box > button { min-width: 7.6rem; min-height: 2.8rem; font-size: 1.05rem; }
