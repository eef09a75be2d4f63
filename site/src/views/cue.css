.cue { fill: none; stroke: #33261a; stroke-linecap: round; pointer-events: none; }
line { stroke-width: 0.7; stroke-dasharray: 2 2.5; }
.scissors { stroke-width: 1.2; translate: 60px 0; }

@media (prefers-reduced-motion: no-preference) {
  .scissors { animation: snip-along 3s ease-in-out infinite; }
}

@keyframes snip-along {
  from { translate: 10px 0; opacity: 0; }
  15%, 85% { opacity: 1; }
  to { translate: 100px 0; opacity: 0; }
}
