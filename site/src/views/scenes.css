.scene { fill: var(--station); stroke-linecap: round; stroke-linejoin: round; }
.sky { fill: color-mix(in srgb, var(--station) 13%, #07090b); }
.dim { fill-opacity: 0.2; }
.half { fill: color-mix(in srgb, var(--station) 55%, #07090b); }
.dark { fill: color-mix(in srgb, var(--station) 20%, #07090b); }
.rimmed, .wire, .stars { stroke: var(--station); stroke-width: 2.5; }
.wire { fill: none; }
.thick { stroke-width: 6; }
.ink { fill: none; stroke: #14171a; stroke-width: 2.5; }

@media (prefers-reduced-motion: no-preference) {
  .twinkle { animation: twinkle 1.3s ease-in-out infinite alternate; }
  .roll { animation: roll 3s linear infinite; }
  .beam { animation: beam 2.6s ease-in-out infinite alternate; }
  .bob { animation: bob 1.7s ease-in-out infinite alternate; }
  .sway { animation: sway 0.9s ease-in-out infinite alternate; }
  .rattle { animation: rattle 0.22s linear infinite alternate; }
  .flutter { animation: flutter 0.16s linear infinite alternate; }
  .orbit { animation: orbit 5s linear infinite; }
  .orbit.slow { animation: orbit 16s linear infinite reverse; }
  .rise { animation: rise 2.7s linear infinite; }
  .creep { animation: creep 2.2s ease-in-out infinite alternate; }
  .turn-1 { animation-delay: -0.9s; }
  .turn-2 { animation-delay: -1.8s; }
}

@keyframes twinkle { to { opacity: 0.45; } }
@keyframes roll { to { translate: -80px 0; } }
@keyframes beam { to { scale: -1 1; } }
@keyframes bob { from { rotate: -3deg; } to { rotate: 3deg; translate: 0 -5px; } }
@keyframes sway { to { rotate: 4deg; } }
@keyframes rattle { to { translate: 0 -1.5px; } }
@keyframes flutter { to { scale: 0.55 1; } }
@keyframes orbit { to { rotate: 360deg; } }
@keyframes rise { from { opacity: 0; } 20% { opacity: 0.9; } to { opacity: 0; translate: 0 -60px; } }
@keyframes creep { to { translate: 12px 0; scale: 1.08 0.96; } }
