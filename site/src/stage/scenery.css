.curtain {
  transform: scaleX(0.05);
  transition: transform 0.7s ease-in-out;
}

.closed .curtain { transform: none; }

@media (prefers-reduced-motion: reduce) {
  .curtain { transition: none; }
}
