.caption {
  position: absolute;
  inset: auto 4% 1.5%;
  width: fit-content;
  margin: 0 auto;
  padding: 5px 14px;
  border-radius: 10px;
  background: #140e20e0;
  text-align: center;
  pointer-events: none;
}

/* No peg comes into this corner, above the eyelets' numbers and left of the hat's button at its farthest. */
.caption.prompt {
  inset: 1% auto auto 1%;
  max-width: clamp(40%, 200px, 52%);
  padding: 3px 6px;
  font-size: clamp(12px, 3.7cqw, 1rem);
  line-height: 1.2;
  text-align: start;
}

.caption:empty { padding: 0; }

.caption em { font-family: var(--font-heading); font-size: clamp(1rem, 1.6vw, 1.45rem); line-height: 1.2; }
