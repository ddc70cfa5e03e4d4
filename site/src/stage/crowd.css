.crowd { transition: translate 0.7s ease-out; }
.away { translate: 0 170px; }

text { opacity: 0; stroke: none; font-size: 30px; font-weight: 700; text-anchor: middle; }
.delighted text { fill: #ff8fb0; }
.puzzled text { fill: #d8cdf0; }
.delighted text, .puzzled text { opacity: 1; transition: opacity 0.3s 0.5s; }

.delighted .onlooker { animation: hop 0.28s ease-out 6 alternate; }
.onlooker { transition: rotate 0.4s; }
.puzzled .onlooker { rotate: 9deg; }

@keyframes hop {
  to { translate: 0 -14px; }
}

@media (prefers-reduced-motion: reduce) {
  .crowd, .onlooker { transition: none; }
  .delighted .onlooker { animation: none; }
}
