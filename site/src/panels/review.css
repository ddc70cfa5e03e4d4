.review { width: min(32rem, 94vw); text-align: center; }

h2 { margin: 0; color: var(--brass); font-size: 2rem; }

ul { display: grid; grid-template-columns: repeat(3, 1fr); gap: 10px; margin: 22px 0; padding: 0; list-style: none; }
li { display: grid; align-content: start; justify-items: center; gap: 2px; font-size: 0.9rem; }

.coin { --size: 68px; margin-bottom: 8px; }
.coin.won { animation: toss 0.6s ease-out backwards; }
li:nth-child(2) .coin { animation-delay: 0.25s; }
li:nth-child(3) .coin { animation-delay: 0.5s; }

footer, .offers { display: flex; flex-wrap: wrap; justify-content: center; gap: 8px; }

.curtain-call { display: grid; grid-template-columns: minmax(0, 1fr); gap: 8px; margin-bottom: 16px; padding: 12px; border: 2px solid #d9a441; border-radius: 12px; background: #6e1a2a; }
.curtain-call h3 { margin: 0; color: var(--brass); font-family: var(--font-heading); font-size: 1.4rem; }
.curtain-call p { margin: 0; }
.curtain-call strong { white-space: nowrap; }
.offers button { max-width: 100%; height: auto; white-space: normal; }

@keyframes toss {
  from { opacity: 0; transform: translateY(-50px) rotateY(540deg); }
}

@media (prefers-reduced-motion: reduce) {
  .coin.won { animation: none; }
}

.coin::before { content: "★"; color: #ffffff20; font-size: 36px; line-height: 1; }
.coin.won::before { color: #b9781a; }
.coin.won { box-shadow: inset 0 0 0 5px #d9992c, 0 0 24px #f0c06050; }

/* On a phone that's held sideways, a curtain call needs the room. */
@media (max-height: 519px) {
  .review { width: min(38rem, 94vw); padding: 12px; }
  h2 { font-size: 1.4rem; }
  ul { margin: 6px 0; }
  .coin { --size: 36px; margin-bottom: 0; }
  .coin::before { font-size: 18px; }
  .curtain-call { gap: 4px; margin-bottom: 0; padding: 6px; }
  footer { margin-top: 8px; }
}
