svg {
  border-radius: 9px;
  background: radial-gradient(70% 130% at 50% 110%, #4b3314, var(--glass));
  box-shadow: 0 0 0 2px #b98f45, 0 0 0 3px #0007;
  touch-action: pan-y;
  cursor: ew-resize;
}

.ticks { fill: none; stroke: var(--brass); opacity: 0.75; }
text { text-anchor: middle; }
.name { fill: var(--station); font: italic 600 15px var(--font-heading); }
.kilohertz { fill: var(--faded); font-size: 10.5px; }
.mark { fill: var(--station); }
.thread { fill: none; stroke: var(--station); stroke-dasharray: 2 3; opacity: 0.6; }
.on-mark .thread { stroke-dasharray: none; stroke-width: 2; opacity: 1; }
.lamp { fill: var(--station); filter: drop-shadow(0 0 4px var(--station)); }
.needle { stroke: var(--needle); stroke-width: 2; }

@media (max-width: 560px) {
  .name { font-size: 17px; }
  .kilohertz { font-size: 13px; }
}
