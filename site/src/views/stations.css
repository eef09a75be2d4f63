.stations {
  display: grid;
  grid-template-columns: repeat(auto-fit, minmax(var(--narrowest, 4.9rem), 1fr));
  gap: 6px;
  margin: 0;
  padding: 0;
  list-style: none;
}

li { margin: 0; container-type: inline-size; }

button {
  display: grid;
  gap: 1px;
  justify-items: center;
  width: 100%;
  height: 100%;
  padding: 10px 2px;
  border-radius: 10px;
  background: #ffffff0b;
  box-shadow: inset 0 0 0 1px #ffffff17;
  color: var(--cream);
  transition: background-color 0.2s;
}

button:hover { background: #ffffff17; }
button.heard { box-shadow: inset 0 0 0 1.5px var(--station); }
strong { color: var(--station); font: italic 600 1.15rem var(--font-heading); }
small { color: var(--faded); font-size: min(0.78rem, 12.8cqi); }
.fit { font-size: min(0.92rem, 14.5cqi); font-weight: 600; font-variant-numeric: tabular-nums; }

.on-mark button { background: var(--station); }
.on-mark button.heard { box-shadow: 0 0 16px color-mix(in srgb, var(--station) 60%, #0000); }
.on-mark button > * { color: var(--glass); }

@media (max-width: 560px) {
  .stations { --narrowest: 6rem; }
}
