.nameplate { display: flex; flex-wrap: wrap; align-items: center; gap: 4px 10px; }
.nameplate p { margin: 0; color: var(--faded); font: italic 1rem var(--font-heading); }
