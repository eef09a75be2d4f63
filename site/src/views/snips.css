.run-on, .span { stroke: #fff; stroke-width: 0.35; opacity: 0; }
.run-on { stroke-dasharray: 1.5 1.5; }
.selected .run-on { opacity: 0.45; }
.selected .span { stroke-width: 0.7; opacity: 1; }

.stroke { stroke: #fff; stroke-width: 0.8; stroke-linecap: round; }
.stroke.refused { stroke: var(--needle); stroke-dasharray: 2 2; }

.handle { cursor: grab; outline: none; }
.handle circle { fill: #15221f; stroke: #fff; stroke-width: 0.6; }
.handle text { fill: #fff; font-size: 4.6px; font-weight: 700; text-anchor: middle; }
.handle:hover circle { stroke-width: 1; }
.held circle { fill: #fff; stroke: #15221f; }
.held text { fill: #15221f; }
.handle:focus-visible circle { stroke: var(--needle); stroke-width: 1.1; }

@media (max-width: 560px) {
  .handle > * { scale: 1.6; }
}
