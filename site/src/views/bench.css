.mat {
  border-radius: 14px;
  background: radial-gradient(120% 110% at 45% 25%, #1f4a40, #122e29);
  box-shadow: inset 0 0 0 1px #ffffff1a, 0 10px 30px #0007;
  overflow: hidden;
  scroll-margin-block: 8px;
}

svg { touch-action: none; cursor: crosshair; }

.ruling { fill: none; stroke: #bfe8d6; stroke-opacity: 0.13; stroke-width: 0.3; }
.blank { fill: #0000001c; stroke: #bfe8d655; stroke-width: 0.35; stroke-dasharray: 1.5 1.5; }

.plate {
  fill: url(#brass);
  stroke: #fbe9b4;
  stroke-width: 0.4;
  stroke-linejoin: round;
}

.hatch { fill: var(--shared); opacity: 0.55; }
.shared { fill: url(#hatching); }
.swatch { fill: #dcb25d; }
.legend text { fill: #b4d3c6; font-size: 4.4px; }

.doomed { fill: url(#brass); opacity: 0.25; }

.offcut {
  fill: url(#brass);
  opacity: 0;
  transform-box: fill-box;
  transform-origin: center;
}

.ray { stroke: var(--station); stroke-width: 0.6; }
.shade { stroke: #10201c; stroke-opacity: 0.6; stroke-width: 1.3; }
.tag rect { fill: #0d1f1b; stroke: var(--station); stroke-width: 0.5; }
.tag text { fill: var(--station); font-size: 5px; font-weight: 700; text-anchor: middle; }
.on-mark .tag rect { fill: var(--station); }
.on-mark .tag text { fill: #0d1f1b; }

@media (prefers-reduced-motion: no-preference) {
  .offcut { animation: fall 0.7s cubic-bezier(0.5, 0, 0.9, 0.6); }
}

@keyframes fall {
  from { opacity: 0.7; }
  to { opacity: 0; transform: translateY(70px) rotate(-14deg); }
}

@media (max-width: 560px) {
  .tag { scale: 1.35; }
  .legend text { font-size: 7px; }
}

/* On a phone's side, the mat fits the window and leaves margins to scroll by. They're over 40px,
   since a browser gives the mat any touch that's within a fingertip of it. */
@media (orientation: landscape) and (max-width: 960px) and (max-height: 480px) {
  .mat { justify-self: center; width: min(100%, 100vw - 112px, (100svh - 16px) * 244 / 148); }
}
