path { fill: none; stroke-linecap: round; stroke-linejoin: round; }

.cord circle { fill: var(--thread); stroke: #1c1428; stroke-width: 1.5; }
.shadow { stroke: #1c1428; stroke-opacity: 0.45; stroke-width: 5; }
.thread { stroke: var(--thread); stroke-width: 2.5; }

.spotlit .shadow { stroke: white; stroke-opacity: 0.4; stroke-width: 13; }
.spotlit .thread { stroke-width: 5; }

.loose-end { stroke: var(--thread, white); stroke-width: 4; stroke-dasharray: 9 7; }

.guide { fill: none; stroke: #d9a441; stroke-width: 3; }

.eyelet circle { fill: #2a1a10; stroke: #d9a441; stroke-width: 4; }
.eyelet text { fill: #ffeec2; font-size: 17px; font-weight: 700; text-anchor: middle; }
.leverage-2 circle { fill: #7a3f16; }
.leverage-3 circle { fill: #96202c; }

.eyelet-number rect { fill: #f6ecd4; stroke: #3a2414; stroke-width: 2; }
.eyelet-number text { fill: #33231c; font-size: 31px; font-weight: 700; text-anchor: middle; }

/* The dashes run backward, from the limb that twitched to the movement that pulled it. */
.blame { stroke: var(--alarm); stroke-width: 7; stroke-dasharray: 3 15; animation: trace-back 0.45s linear infinite; }
.blame-shadow { stroke: #40060c; stroke-opacity: 0.55; stroke-width: 9; }

.alarm {
  fill: #ff5d5d30;
  stroke: var(--alarm);
  stroke-width: 4;
  stroke-dasharray: 3 7;
}

@keyframes trace-back {
  to { stroke-dashoffset: 18; }
}

@media (prefers-reduced-motion: reduce) {
  .blame { animation: none; }
}
