/* Its height is fixed, so that the mat never moves under the pointer when the words change. */
.note {
  display: flex;
  align-items: center;
  gap: 14px;
  height: 4.25rem;
  padding-inline: 16px;
  border-radius: 10px;
  background: #f1e3c0;
  color: #33261a;
  font: 1.05rem / 1.3 var(--font-heading);
}

.note.mended { background: #c9eeb0; box-shadow: 0 0 28px #a6e57055; }
.note.refused { background: #ffd2c2; }
p { flex: 1; margin: 0; }

button { flex: none; background: #33261a; color: var(--cream); font-family: var(--font-sans); }
button:enabled:hover { background: #54402c; }
button:focus-visible { outline-color: #33261a; }

@media (max-width: 1100px) {
  .note { gap: 10px; padding-inline: 12px; font-size: 0.95rem; }
}

@media (max-width: 560px) {
  .note { height: 5.6rem; font-size: 0.9rem; line-height: 1.2; }
}
