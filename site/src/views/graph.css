.graph {
  padding-inline: 14px;
  border-radius: 14px;
  background: #171d24;
  box-shadow: inset 0 0 0 1px #ffffff17, 0 10px 30px #0007;
}

text { fill: #a5b2bf; font-size: 11.5px; }
.caption { font-size: 12px; }
.area { text-anchor: end; }
.angle { text-anchor: middle; }
.rule { stroke: #ffffff17; }

.under-curve { fill: var(--brass); opacity: 0.11; }
.curve-before { fill: none; stroke: #ffffff55; stroke-width: 1.2; stroke-dasharray: 4 4; }
.curve { fill: none; stroke: var(--brass); stroke-width: 2.5; stroke-linejoin: round; }

.needle { stroke: var(--needle); opacity: 0.6; }

.target line { stroke: var(--station); stroke-width: 1.3; stroke-dasharray: 2 4; }
.landing { fill: var(--station); }
.ring { fill: #171d24b0; stroke: var(--station); stroke-width: 1.6; }
.target text { fill: var(--station); font-size: 11px; font-weight: 700; text-anchor: middle; }
.on-mark .ring { fill: var(--station); }
.on-mark text { fill: var(--glass); }

@media (max-width: 560px) {
  .graph { padding-inline: 8px; }
  text, .caption, .target text { font-size: 15px; }
  .ring { r: 11px; }
}
