.script {
  --ink: #33231c;
  padding: 16px 10px 12px;
  border-radius: 6px 14px 14px 6px;
  background: #f6ecd4;
  box-shadow: inset 5px 0 0 #a8283a;
  color: var(--ink);
}

h2 { margin: 0 8px; color: #8c1f30; font-size: 1.4rem; line-height: 1.15; }
.brief { margin: 6px 8px 12px; font-size: 0.88rem; line-height: 1.35; }

.aids { display: flex; flex-wrap: wrap; justify-content: space-between; align-items: center; gap: 2px 8px; margin: -10px 8px 4px; font-size: 0.85rem; }
.aids p { margin: 0; color: #6b5a4a; }
.aids label { display: flex; gap: 6px; min-height: 28px; align-items: center; color: var(--ink); font-size: inherit; font-weight: 600; }
.aids input { margin: 0; background-color: #8f7f6c; }
.aids input:checked { background-color: var(--practice); }

ol { display: grid; margin: 0; padding: 0; list-style: none; }
li { position: relative; padding: 5px 0 7px; border-top: 1px solid #33231c22; }
li.awaited { border-color: transparent; border-radius: 8px; background: #fffdf6; box-shadow: 0 0 0 2px #d9a441; }
li.practiced { box-shadow: 0 0 0 3px var(--practice); }
li.awaited + li { border-color: transparent; }

/* The tick always has its column, to keep the squares still (steady.css). */
li p { display: grid; grid-template-columns: auto minmax(0, 1fr) var(--tick-width); align-items: start; gap: 7px; margin: 0 8px 4px; line-height: 1.2; }
li p.checked { grid-template-columns: auto minmax(0, 1fr) 1rem auto; }

li p > :global(svg) { justify-self: end; color: #1e7038; stroke-width: 3.5; }
.mark { color: #8c1f30; font-weight: 700; }
.words { font-family: var(--font-heading); font-size: 1.04rem; font-style: italic; }

/* The button reaches over its whole line, heights and all. */
button.words { position: static; min-height: 0; padding: 0; outline: none; background: none; color: inherit; line-height: inherit; text-align: start; white-space: normal; }
button.words::after { content: ""; position: absolute; inset: 0; border-radius: 8px; }
button.words:hover::after { box-shadow: inset 0 0 0 1px var(--practice); }
button.words:focus-visible::after { outline: 2px dashed var(--ink); outline-offset: -3px; }
.practiced .mark { align-self: start; margin-inline: -4px; padding-inline: 4px; border-radius: 5px; background: var(--practice); color: white; }

.lifts { display: grid; grid-auto-columns: minmax(0, 64px); grid-auto-flow: column; gap: 3px; margin: 0 6px 0 8px; text-align: center; }

.limbs { align-items: end; margin-bottom: 4px; font-size: 0.68rem; font-weight: 600; letter-spacing: -0.03em; line-height: 1.1; }
.limbs span { width: min-content; justify-self: center; }

/* A height is also shown as a level, like water in a glass. */
.wanted {
  --fill: #dcc08a;
  border-radius: 4px;
  background: linear-gradient(to top, var(--fill) var(--level), #33231c12 0);
  font-size: 0.85rem;
  font-weight: 700;
  line-height: 21px;
}

.lift-0 { --level: 0%; color: #7d6d5c; font-weight: 400; }
.lift-1 { --level: 33%; }
.lift-2 { --level: 67%; }
.lift-3 { --level: 100%; }
.met { --fill: #93d69c; box-shadow: inset 0 0 0 1.5px #1e7038; }
.over { --fill: #ffb0a8; box-shadow: inset 0 0 0 2px #c42828; color: #a01818; }

details { margin: 8px 8px 0; padding: 0; border: 0; font-size: 0.88rem; }
summary { padding: 4px 0; color: #8c1f30; }
details p { margin: 0; line-height: 1.35; }

.cue-card { display: none; }

/* It has one height whatever the beat wants, to keep the squares still (steady.css). */
@media (max-width: 799px), (max-height: 519px) {
  .cue-card {
    position: sticky;
    z-index: 1;
    top: var(--stage-height, 0);
    display: grid;
    align-content: center;
    height: var(--cue-card-height);
    margin-bottom: 4px;
    border-radius: 6px;
    background: #f6ecd4;
    color: #33231c;
  }

  .cue-card strong { margin: 0 8px; color: #8c1f30; font-size: 0.8rem; line-height: 1.2; }
  .cue-card .lifts { margin: 0 3px; }
}
