.notes h2 { margin: 0; font-size: 1.15rem; }
.notes h2.clean { color: var(--applause); }

.stuck { color: var(--brass); font-size: 0.85rem; text-decoration: underline; }

ul { display: grid; gap: 4px; margin: 6px 0 0; padding: 0; font-size: 0.9rem; line-height: 1.3; list-style: none; }
ul:empty { display: none; }

li { display: grid; grid-template-columns: 16px minmax(0, 1fr); gap: 0 6px; }
li :global(svg) { margin-top: 2px; }

.twitch { color: #ff9a94; }
.trace { grid-column: 2; color: var(--thread); }
.shortfall :global(svg) { color: var(--brass); }

@media (max-width: 799px) {
  .notes h2 { font-size: 1rem; }
  ul { margin-top: 3px; font-size: 0.78rem; line-height: 1.2; }
}
