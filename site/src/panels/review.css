.review { width: min(32rem, 94vw); text-align: center; }

h2 { margin: 0; color: var(--brass); font-size: 2rem; }

ul { display: grid; grid-template-columns: repeat(3, 1fr); gap: 10px; margin: 22px 0; padding: 0; list-style: none; }
li { display: grid; align-content: start; justify-items: center; gap: 2px; font-size: 0.9rem; }

.coin { --size: 68px; margin-bottom: 8px; }
.coin.won { animation: toss 0.6s ease-out backwards; }
li:nth-child(2) .coin { animation-delay: 0.25s; }
li:nth-child(3) .coin { animation-delay: 0.5s; }

footer { display: flex; flex-wrap: wrap; justify-content: center; gap: 8px; }

@keyframes toss {
  from { opacity: 0; transform: translateY(-50px) rotateY(540deg); }
}

@media (prefers-reduced-motion: reduce) {
  .coin.won { animation: none; }
}

.coin::before { content: "★"; color: #ffffff20; font-size: 36px; line-height: 1; }
.coin.won::before { color: #b9781a; }
.coin.won { box-shadow: inset 0 0 0 5px #d9992c, 0 0 24px #f0c06050; }
