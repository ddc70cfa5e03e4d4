/* The first row is shared with the Perform button, and the rest has the whole width. */
.notes { display: grid; grid-area: 1 / 1 / -1 / -1; grid-template: subgrid / subgrid; outline: none; }

header { display: grid; grid-area: 1 / 1 / 4 / -1; grid-template: subgrid / subgrid; align-items: center; }

.tools { display: flex; flex-wrap: wrap; align-items: center; gap: 1px 10px; }
.tools button { height: 24px; min-height: 0; padding: 0 7px; font-size: 0.8rem; }

.notes h2 { margin: 0; font-size: 1.1rem; line-height: 1.2; }
.tools + h2 { grid-column: 1 / -1; }
.notes h2.clean { color: var(--applause); }

.tally { color: #ff9a94; }
.tools .next { padding-right: 4px; gap: 2px; }
.end-practice { margin-left: auto; background: var(--practice); color: white; }
.end-practice:hover { filter: brightness(1.15); }

/* A glow along the bottom shows that there's more, until the cover scrolls over it at the end. */
.remarks {
  grid-area: 4 / 1 / 5 / -1;
  overflow-y: auto;
  background:
    linear-gradient(var(--panel), var(--panel)) bottom / 100% 12px no-repeat local,
    radial-gradient(farthest-side at bottom, #f0c06090, transparent) bottom / 100% 8px no-repeat;
  scrollbar-width: thin;
}

.stuck, .no-credit { grid-column: 1 / -1; justify-self: start; color: var(--brass); font-size: 0.85rem; }
.stuck { text-decoration: underline; }

ul { display: grid; gap: 4px; margin: 2px 0 0; padding: 0; font-size: 0.9rem; line-height: 1.25; list-style: none; }
ul:empty { display: none; }

li { display: grid; grid-template-columns: 16px minmax(0, 1fr); gap: 0 6px; }
li :global(svg) { height: 1lh; }

.twitch { border-radius: 6px; color: #ff9a94; }
.twitch small { color: var(--muted-foreground); font-size: inherit; white-space: nowrap; }
.chosen { background: #ffffff14; }
.trace { grid-column: 2; color: var(--thread); }
.shortfall :global(svg) { color: var(--brass); }

@media (max-width: 799px), (max-height: 519px) {
  .notes h2, .tools { font-size: 0.92rem; }
  .tools { column-gap: 6px; }
  ul { font-size: 0.78rem; line-height: 1.2; }
}
