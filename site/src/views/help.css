.opener { margin-inline-start: auto; }
.help { width: min(38rem, 100vw - 2rem); max-width: none; }
h2 { color: var(--brass); font-size: 1.5rem; font-style: italic; outline: none; }
ol { display: grid; gap: 6px; padding-inline-start: 1.3rem; }
b { color: var(--brass); }
