.tools { display: flex; flex-wrap: wrap; gap: 8px 14px; }
[role="group"] { display: flex; gap: 4px; }
.history { margin-inline-start: auto; }

/* Quick taps on Deeper mustn't zoom the page. */
button { touch-action: manipulation; }
