/* The page's layout, from the widest window to the smallest. steady.css sets the sizes that keep the squares still. */

.page {
  --muted-foreground: #b9aecd;
  --popover: #33284c;
  --secondary: #3d3159;
  --muted: #33284c;
  --accent: #473a66;
  --border: #ffffff24;
  --margin: 16px;
  --masthead-height: 60px;
  padding: 0 calc(var(--margin) - var(--scroll-bar-width)) var(--margin) var(--margin);
  background: none;
}

.masthead { display: flex; justify-content: space-between; max-width: 1700px; margin: auto; align-items: center; gap: 8px 16px; min-height: var(--masthead-height); }
.masthead h1 { margin: 0; color: var(--brass); font-size: 1.55rem; }

/* Three columns: the script, the stage over the notes, and the gestures over the strings. */
.workbench {
  --gutter: 16px;
  --panel-gap: 12px;
  --making-width: 396px;

  /* The middle column fits between the masthead and 8px above the window's foot. Under 630px, the notes would be too narrow to read. */
  --middle-height: calc(max(100dvh, 630px) - var(--masthead-height) - 8px);

  /* The stage is as large as it can be while the notes keep room for a beat's first trace. app.stet sets its shape. */
  --least-notes-height: 144px;
  --stage-width: calc((var(--middle-height) - var(--panel-gap) - var(--least-notes-height)) * var(--stage-aspect));

  /* The script only widens once the stage has 536px, which on a 1366×700 laptop is its full width and a scroll bar's. */
  --spare-width: calc(100vw - 536px - var(--making-width) - 2 * var(--gutter) - 2 * var(--margin));

  display: grid;
  grid-template-columns: clamp(344px, var(--spare-width), 374px) minmax(0, var(--stage-width)) var(--making-width);
  justify-content: center;
  align-items: start;
  gap: var(--gutter);
  margin: 0;
  padding: 0;
}

.column { display: grid; grid-template-columns: minmax(0, 1fr); gap: var(--panel-gap); }

/* The stage stays in sight while a long list of strings is scrolled. Long notes scroll by themselves. */
.middle { position: sticky; top: 8px; grid-template-rows: auto minmax(0, 1fr); max-height: var(--middle-height); }

.notes-panel { grid-template: repeat(3, auto) minmax(0, 1fr) / minmax(0, 1fr) auto; gap: 0 10px; padding-block: 7px; }
.notes-panel > button { grid-area: 1 / 2; align-self: start; min-width: 7.6rem; font-size: 1.05rem; }

/* A tablet has two columns: the stage over the notes, and all the rest. */
@media (max-width: 1239px) {
  .masthead { flex-wrap: wrap; padding: 8px 0; }

  .workbench {
    --gutter: 12px;
    grid-template-columns: minmax(0, var(--stage-width)) var(--making-width);
    grid-template-rows: auto 1fr;
  }

  .middle { grid-area: 1 / 1 / span 2; }
}

/* A phone has one column, with the stage first, and the notes in a bar at the window's foot. */
@media (max-width: 799px), (max-height: 519px) {
  .page { --margin: 8px; --phone-column: 480px; padding: 0 var(--margin) calc(var(--notes-height) + 10px); }
  .masthead { gap: 4px 0; }
  .masthead h1 { font-size: 1.2rem; }
  .masthead > :global([role="tablist"]) { order: 1; width: 100%; }

  .workbench { display: flex; flex-direction: column; align-items: stretch; max-width: var(--phone-column); margin: auto; }
  .middle { position: static; z-index: 2; order: -1; grid-template-rows: none; max-height: none; }

  .notes-panel {
    position: fixed;
    z-index: 3;
    inset: auto 0 0;
    height: var(--notes-height);
    padding: 4px 8px 0;
    border-radius: 0;
    box-shadow: 0 -4px 16px #0008;
  }

  .notes-panel > button { min-width: 0; padding: 0 10px; font-size: 0.95rem; }

  /* Tab has to scroll a control clear of the notes, and of the stage and the cue card when they're stuck to the top. */
  .reading :global(*), .making :global(*) { scroll-margin-block: calc(var(--stage-height, 0px) + 8px) calc(var(--notes-height) + 10px); }
  .making :global(.score *) { scroll-margin-top: calc(var(--stage-height, 0px) + var(--cue-card-height) + 8px); }
}

/* A tall phone has room for the stage to stick to the top. */
@media (max-width: 799px) and (min-height: 760px) {
  .middle { position: sticky; top: 0; }
  .workbench { --stage-height: calc(min(100vw - 2 * var(--margin), var(--phone-column)) / var(--stage-aspect)); }
}

/* Held sideways, the stage has the left to itself, and the rest is laid out as on an upright phone. */
@media (min-width: 640px) and (max-height: 519px) {
  .page {
    --side-width: min(48vw, (100dvh - 2 * var(--margin)) * var(--stage-aspect));
    padding-left: calc(var(--side-width) + 2 * var(--margin));
  }

  .middle { position: fixed; inset: 0 auto 0 var(--margin); align-content: center; width: var(--side-width); }
  .notes-panel { left: calc(var(--side-width) + var(--margin)); }
}
