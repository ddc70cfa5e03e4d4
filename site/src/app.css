.page {
  --muted-foreground: #b9aecd;
  --popover: #33284c;
  --secondary: #3d3159;
  --muted: #33284c;
  --accent: #473a66;
  --border: #ffffff24;
  /* A scroll bar comes out of the margin, so that nothing moves when the page outgrows the window. */
  padding: 0 calc(16px - (100vw - 100%)) 16px 16px;
  background: none;
}

.masthead { display: flex; justify-content: space-between; max-width: 1700px; margin: auto; align-items: center; gap: 8px 16px; min-height: 60px; }
.masthead h1 { margin: 0; color: var(--brass); font-size: 1.55rem; }

.workbench {
  /* The height that the page is fitted to. With less, the notes would be too narrow to read. */
  --room: max(100dvh, 630px);
  display: grid;
  grid-template-columns: clamp(344px, 100vw - 996px, 374px) minmax(0, calc((var(--room) - 224px) * 960 / 880)) 396px;
  justify-content: center;
  align-items: start;
  gap: 16px;
  margin: 0;
  padding: 0;
}

.column { display: grid; grid-template-columns: minmax(0, 1fr); gap: 12px; }

/* Free play's script changes as squares are pressed. So it's never above them, and the scroll doesn't follow it. */
.writes-itself { overflow-anchor: none; }

.notes-panel { grid-template: repeat(3, auto) minmax(0, 1fr) / minmax(0, 1fr) auto; gap: 0 10px; padding-block: 7px; }
.notes-panel > button { grid-area: 1 / 2; align-self: start; min-width: 7.6rem; font-size: 1.05rem; }

/* The stage stays in sight while a long list of strings is scrolled. Long notes scroll by themselves. */
.middle { position: sticky; top: 8px; grid-template-rows: auto minmax(0, 1fr); max-height: calc(var(--room) - 68px); }

@media (max-width: 1239px) {
  .masthead { flex-wrap: wrap; padding: 8px 0; }

  .workbench {
    grid-template-columns: minmax(0, calc((var(--room) - 224px) * 960 / 880)) 396px;
    grid-template-rows: auto 1fr;
    gap: 12px;
  }

  .middle { grid-area: 1 / 1 / span 2; }
  .writes-itself { order: 1; }
}

/* On a phone, the notes are a bar of one height, so that nothing moves under a finger. */
@media (max-width: 799px), (max-height: 519px) {
  .page { --notes-height: 8rem; --cue-card-height: 4.2rem; padding: 0 8px calc(var(--notes-height) + 10px); }
  .masthead { gap: 4px 0; }
  .masthead h1 { font-size: 1.2rem; }
  .masthead > :global([role="tablist"]) { order: 1; width: 100%; }

  .workbench { display: flex; flex-direction: column; align-items: stretch; max-width: 480px; margin: auto; }
  .middle { position: static; z-index: 2; order: -1; grid-template-rows: none; max-height: none; }

  .notes-panel {
    position: fixed;
    z-index: 3;
    inset: auto 0 0;
    height: var(--notes-height);
    padding: 4px 8px 0;
    border-radius: 0;
    box-shadow: 0 -4px 16px #0008;
  }

  .notes-panel > button { min-width: 0; padding: 0 10px; font-size: 0.95rem; }

  /* Tab has to scroll a control clear of the notes, and of the stage and the cue card when they're stuck to the top. */
  .reading :global(*), .making :global(*) { scroll-margin-block: calc(var(--stage-height, 0px) + 8px) calc(var(--notes-height) + 10px); }
  .making :global(.score *) { scroll-margin-top: calc(var(--stage-height, 0px) + var(--cue-card-height) + 8px); }
}

@media (max-width: 799px) and (min-height: 760px) {
  .middle { position: sticky; top: 0; }
  .workbench { --stage-height: calc(min(100vw - 16px, 480px) * 880 / 960); }

  /* It's centered in the window, so that a scroll bar that appears doesn't move it. */
  .workbench { margin-left: clamp(0px, 50vw - 248px, 100% - 480px); }
}

/* Held sideways, the stage has the left to itself, and the rest is laid out as on an upright phone. */
@media (min-width: 640px) and (max-height: 519px) {
  .page {
    --stage-width: min(48vw, (100dvh - 16px) * 960 / 880);
    --notes-height: clamp(7rem, 33dvh, 8rem);
    padding-left: calc(var(--stage-width) + 16px);
  }

  .middle { position: fixed; inset: 0 auto 0 8px; align-content: center; width: var(--stage-width); }
  .notes-panel { left: calc(var(--stage-width) + 8px); }
}
