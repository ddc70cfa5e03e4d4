.reach {
  display: flex;
  grid-column: -2;
  align-self: start;
  align-items: center;
  gap: 3px;
  width: 4.1rem;
  height: 1.5rem;
  margin-block: -2px;
  padding: 0 2px 0 4px;
  border: 1px solid;
  border-radius: 5px;
  font-size: 0.68rem;
  font-weight: 700;
  line-height: 0.9;
}

.reach :global(svg) { flex: none; width: 11px; height: 11px; stroke-width: 2.5; }

.reach-clean { background: #dcefd2; color: #1a6130; }
.reach-twitchy { border-style: dashed; background: #ffe2a3; color: #744400; }
.reach-out_of_reach { border-color: transparent; background: #8c1f30; color: #fff4e0; }

/* It lies over the line's button, so that pressing it doesn't end the practice. */
.advice { position: relative; display: flex; flex-wrap: wrap; align-items: center; gap: 5px 8px; padding: 7px 8px 0; font-size: 0.85rem; }
.reason { width: 100%; margin: 0; line-height: 1.25; }
.advice button { border-color: transparent; background: var(--practice); color: white; }
.advice button:hover { filter: brightness(1.15); }
