/* It stays in sight as the dials scroll, as the logbook's heading does. */
.copies {
  position: sticky;
  bottom: 0;
  z-index: 2;
  display: flex;
  flex-wrap: wrap;
  align-items: center;
  gap: 0 10px;
  margin: 0;
  padding: 8px 20px;
  border-top: 3px double #8a3b22;
  background: var(--paper);
}

.copies :global(button) {
  min-height: 44px;
  background: var(--ink);
  color: var(--cream);
  font-family: var(--font-sans);
  white-space: nowrap;
}

.copies :global(button:enabled:hover) { background: #54402c; }
.copies :global(button:focus-visible) { outline: 2px solid var(--ink); outline-offset: 1px; }

p { flex: 1; margin: 0 0 0 6px; color: inherit; font-size: 1.05rem; }

@media (max-width: 560px) {
  .copies { padding: 6px 8px; }
  .copies :global(button) { flex: 1; }
  p { order: -1; flex-basis: 100%; margin: 0; font-size: 0.95rem; text-align: center; }
  p:not(:empty) { margin-bottom: 6px; }
}
