.shade, .scribe { fill: none; stroke-dasharray: 3 2.5; stroke-linecap: round; }
.shade { stroke: #fff9; stroke-width: 1.6; }
.scribe { stroke: #1b46c2; stroke-width: 0.9; }
