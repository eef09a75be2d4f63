.screen {
  grid-area: screen;
  display: grid;
  grid-template-rows: minmax(7rem, 1fr) auto;
  border-radius: 18px 10px 10px;
  background: var(--glass);
  box-shadow: 0 0 0 2px #b98f45, 0 0 0 3px #0007;
  overflow: hidden;
}

.picture { position: relative; overflow: hidden; }
.picture svg { position: absolute; width: 100%; height: 100%; }
.torn { filter: url(#tear); }

/* The scan lines, and the shade at the edge of the glass. */
.picture::after {
  content: "";
  position: absolute;
  inset: 0;
  background: repeating-linear-gradient(#0000 0 2px, #00000024 2px 3px);
  box-shadow: inset 0 0 34px 4px #000b;
}

/* One tile of noise is moved about, which costs far less than making new noise for each frame. */
.static { position: absolute; inset: -90px; background: url(./static.svg); }

.caption { height: 4.6rem; padding: 7px 12px; overflow: hidden; }
p { margin: 0; }

.program {
  overflow: hidden;
  color: var(--station);
  font-size: 0.78rem;
  font-weight: 700;
  text-overflow: ellipsis;
  white-space: nowrap;
}

.line { font: italic 0.95rem / 1.25 var(--font-heading); }

@media (prefers-reduced-motion: no-preference) {
  .static { animation: crawl 0.5s step-end infinite; }
}

@keyframes crawl {
  17% { translate: -61px 23px; }
  33% { translate: 37px -79px; }
  50% { translate: 83px 47px; }
  67% { translate: -29px -53px; }
  83% { translate: -73px 71px; }
}
