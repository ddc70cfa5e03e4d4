/* The button is larger than the ring that it shows, to be easy to hit. */
.peg {
  position: absolute;
  display: grid;
  grid-template: 100% / 100%;
  place-items: center;
  width: max(5.4%, 24px);
  min-width: 0;
  height: auto;
  min-height: 0;
  aspect-ratio: 1;
  padding: 0;
  border-radius: 50%;
  background: none;
  translate: -50% -50%;
  cursor: grab;
  touch-action: none;
  transition: none;
}

.peg::before {
  content: "";
  box-sizing: border-box;
  width: 48%;
  aspect-ratio: 1;
  border: 2.5px solid white;
  border-radius: 50%;
  background: #1c142880;
  box-shadow: 0 0 0 1.5px #1c1428b0;
  transition: scale 0.12s;
}

.anchor::before { width: 62%; background: var(--thread); box-shadow: 0 0 12px 2px var(--thread); }
.eyelet::before { width: 92%; border-color: transparent; background: none; box-shadow: none; }

.nearest { z-index: 1; }
.peg[aria-pressed="true"]::before { border-color: white; scale: 1.25; }

/* A tap leaves a button hovered, and that may be the neighbor of the one that it pressed. */
@media (hover: hover) {
  .peg:hover::before { border-color: white; scale: 1.25; }
}

.inviting::before { animation: invite 0.7s ease-in-out infinite alternate; }

@keyframes invite {
  to { box-shadow: 0 0 0 7px #ffffff66; }
}

@media (prefers-reduced-motion: reduce) {
  .inviting::before { box-shadow: 0 0 0 7px #ffffff66; animation: none; }
}
