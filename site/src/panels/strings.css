ul { display: grid; gap: 3px; margin: 0; padding: 0; list-style: none; }
ul:empty { display: none; }

.cord-row {
  display: grid;
  grid-template-columns: minmax(0, 1fr) 52px 78px 48px 26px;
  align-items: center;
  gap: 6px;
  padding: 3px 2px 3px 8px;
  border-left: 4px solid var(--thread, transparent);
  border-radius: 7px;
}

li.cord-row { background: #00000033; }
li.cord-row:hover { background: #ffffff12; }

.captions { margin: -6px 0 -10px; color: var(--muted-foreground); font-size: 0.72rem; text-align: center; }

.ends { display: grid; justify-items: start; font-size: 0.92rem; line-height: 1.2; white-space: nowrap; }

.anchor {
  width: auto;
  min-width: 0;
  min-height: 0;
  padding: 0;
  border: 0;
  background: none;
  box-shadow: none;
  color: var(--thread);
  font-size: 0.78rem;
  text-decoration: underline dotted;
  white-space: nowrap;
}

.anchor::after { display: none; }

.leverage { width: 100%; min-width: 0; padding: 0 6px; gap: 2px; }

.segmented button { flex: 1; min-width: 0; padding: 0; }
.segmented button[aria-pressed="true"] { background: var(--thread); color: #1c1428; }

.cord-row > .icon { width: 26px; min-width: 0; padding: 0; }

.response { display: flex; justify-content: space-around; margin: 0; line-height: 1.15; text-align: center; }
.response dt { color: var(--muted-foreground); font-size: 0.65rem; }
.response dd { margin: 0; color: var(--thread); font-weight: 700; }
.response .idle dd { color: var(--muted-foreground); font-weight: 400; }

/* Beside the stage on a small phone, a limb's name needs two lines. */
@media (max-width: 779px) and (max-height: 519px) {
  .ends, .anchor { text-align: start; white-space: normal; }
}
