.hole { cursor: pointer; outline: none; }
.halo { fill: transparent; stroke-width: 0.7; }
.hole:hover .halo { stroke: #fff; }
.hole:focus-visible .halo { stroke: var(--needle); stroke-width: 1.1; }
.bore { fill: #14332c; stroke: #6f4d18; stroke-width: 0.6; }
.gone { cursor: not-allowed; opacity: 0.45; }
.gone .bore { fill: none; stroke: #bfe8d6; stroke-width: 0.35; }

.spindle { pointer-events: none; }
.spindle circle { fill: #d5dbe0; stroke: #39424a; stroke-width: 0.7; }
.spindle path { stroke: #39424a; stroke-width: 1.2; stroke-linecap: round; }

@media (prefers-reduced-motion: no-preference) {
  .spindle { transition: translate 0.2s ease-out; }
}

@media (pointer: coarse) {
  .halo { scale: 1.6; }
}
