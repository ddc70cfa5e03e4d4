.score { --square: 36px; display: flex; gap: 4px; align-items: start; }

.movements { display: grid; flex: none; gap: 3px; width: 60px; padding-top: 34px; }

.movements div {
  display: grid;
  align-content: center;
  height: var(--square);
  color: var(--thread);
  font-weight: 600;
  line-height: 1.1;
}

.movements small { color: var(--muted-foreground); font-size: 0.72rem; font-weight: 400; }

.score :global(.beats) { display: flex; flex: 1; flex-wrap: nowrap; gap: 0; min-width: 0; }

.score :global(.beats > li) {
  display: flex;
  flex: 0 1 56px;
  flex-direction: column-reverse;
  align-items: stretch;
  gap: 0;
  min-width: 0;
  padding: 0;
  border: 0;
  background: none;
}

.score :global(.beats > li > button) { align-self: center; margin: 0; rotate: 90deg; }

.beat { display: grid; gap: 3px; padding: 3px; border-radius: 9px; }
.beat.current { background: #ffffff1c; box-shadow: inset 0 0 0 1.5px var(--brass); }

.beat button { display: grid; place-items: center; width: 100%; min-width: 0; min-height: 0; padding: 0; }

.beat-number { height: 28px; border-radius: 6px; font-weight: 700; }

.square { height: var(--square); border-radius: 6px; background: #0000004d; }
.square:hover, .beat-number:hover { background: #ffffff1f; }

.square span {
  display: grid;
  place-items: center;
  width: var(--dot);
  height: var(--dot);
  border-radius: 50%;
  background: var(--thread);
  color: #1c1428;
  font-size: 0.72rem;
  font-weight: 800;
  line-height: 1;
  transition: width 0.12s, height 0.12s;
}

.pull-0 { --dot: 5px; }
.pull-0 span { opacity: 0.45; }
.pull-1 { --dot: 16px; }
.pull-2 { --dot: 23px; }
.pull-3 { --dot: 30px; }

.beat-number.clean { color: var(--applause); }
.beat-number.twitchy { color: var(--alarm); }
.beat .beat-number { display: flex; justify-content: center; gap: 1px; }
.beat-number :global(svg) { width: 12px; height: 12px; stroke-width: 3.5; }
