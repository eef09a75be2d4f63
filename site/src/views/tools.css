.tools { display: flex; flex-wrap: wrap; gap: 8px 14px; }
[role="group"] { display: flex; gap: 4px; }
.history { margin-inline-start: auto; }

/* Quick taps on Deeper mustn't zoom the page. */
button { touch-action: manipulation; }

@media (960px < width < 1200px), (960px < width) and (height < 680px) {
  .tools { gap: 8px; }
  button:not(.icon) { padding-inline: 8px; font-size: 0.82rem; }
}

@media (max-width: 560px) {
  .tools > [role="group"]:not(.history) { order: -1; flex-basis: 100%; }
  .tools > [role="group"]:not(.history) button { flex: 1; }
}
