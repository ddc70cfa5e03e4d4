/* What keeps the squares still, besides the code in steady.stet. The tests are in squares.tests. */

/* Each of these has one size whatever a press puts in it, so nothing around it moves. */
.steady {
  /* A line's tick has a column even while it's away, or the words would wrap anew (panels/script.css). */
  --tick-width: 0.7rem;

  /* On a phone, there's the cue card (panels/script.css), and the notes are a bar (app.css). */
  --cue-card-height: 4.2rem;
  --notes-height: 8rem;
}

@media (min-width: 640px) and (max-height: 519px) {
  .steady { --notes-height: clamp(7rem, 33dvh, 8rem); }
}

/* A scroll bar appears when the page outgrows the window. Its width comes out of the page's right margin (app.css). */
.steady { --scroll-bar-width: calc(100vw - 100%); }

/* A narrow window has no margin to spare, so there the column is centered in the window, scroll bar and all. */
@media (max-width: 799px) and (min-height: 760px) {
  .steady :global(.workbench) {
    margin-left: clamp(0px, 50vw - var(--phone-column) / 2 - var(--margin), 100% - var(--phone-column));
  }
}

/* Free play's script changes as squares are pressed. So the scroll doesn't follow it, and it goes under them when it can't go beside them. */
.steady :global(.writes-itself) { overflow-anchor: none; }

@media (max-width: 1239px) {
  .steady :global(.writes-itself) { order: 1; }
}
