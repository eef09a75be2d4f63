svg { border-radius: 50%; box-shadow: 0 5px 9px #0008; touch-action: none; cursor: grab; }
svg:active { cursor: grabbing; }

.skirt { fill: #8f7646; stroke: #2a1a0e; stroke-width: 8; }
.fluting { fill: none; stroke: #e6d3a5; stroke-width: 9; stroke-dasharray: 2 1; }
.pointer { stroke: #c0371c; stroke-width: 5; stroke-linecap: round; }
