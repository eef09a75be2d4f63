/* The note's paper, bound in leather. */
.logbook {
  --paper: #f1e3c0;
  --ink: #33261a;
  --rule: #33261a2e;
  width: min(58rem, 100vw - 2rem);
  max-width: none;
  max-height: calc(100dvh - 2rem);
  padding: 0;
  scroll-padding-block: 5.5rem 6.5rem;
  overscroll-behavior: contain;
  border: 7px solid #5b3319;
  border-radius: 14px;
  background: var(--paper);
  box-shadow: 0 0 0 1px #b98f45, 0 20px 60px #000b;
  color: var(--ink);
  color-scheme: light;
  font-family: var(--font-heading);
}

header {
  position: sticky;
  top: 0;
  z-index: 2;
  display: grid;
  grid-template: "title total close" / 1fr auto auto;
  align-items: center;
  gap: 0 16px;
  margin: 0;
  padding: 10px 10px 8px 20px;
  border-bottom: 3px double #8a3b22;
  background: var(--paper);
}

h2 { grid-area: title; margin: 0; color: inherit; font-size: 1.5rem; font-style: italic; }
p { grid-area: total; margin: 0; color: inherit; font-size: 1.05rem; }
.close { grid-area: close; display: grid; place-items: center; width: 44px; height: 44px; }

ol {
  display: grid;
  grid-template-columns: repeat(5, minmax(0, 1fr));
  margin: 0;
  padding: 12px 14px 16px;
  list-style: none;
}

li { margin: 0; padding: 3px; border-bottom: 1px solid var(--rule); }
li:not(:nth-child(5n)) { border-inline-end: 1px solid var(--rule); }

button { border-radius: 6px; color: inherit; font-family: inherit; }
button:hover { background: #33261a14; }
button:focus-visible { outline: 2px solid var(--ink); outline-offset: 1px; }

.line {
  position: relative;
  display: flex;
  align-items: center;
  justify-content: start;
  gap: 6px;
  width: 100%;
  height: 100%;
  min-height: 44px;
  padding: 2px 6px;
  border: 2px solid #0000;
  color: #6b5a42;
}

b { min-width: 1.2em; font-size: 1.1rem; font-variant-numeric: tabular-nums; text-align: end; }
small { color: inherit; font-size: 0.88rem; font-style: italic; line-height: 1.1; }
small span { white-space: nowrap; }
.line :global(svg) { flex: none; width: 15px; height: 15px; }

.begun, .mended { color: var(--ink); }
.begun { border-color: #33261a70; border-style: dashed; }
.mended { background: #cfe3ad; }
.mended:hover { background: #bfd898; }
.mended small { font-style: normal; }

/* A record with no hints gets a brass plaque. */
.unaided {
  background: linear-gradient(110deg, #d3a246, #f6de9a 45%, #cf9d42) border-box;
  box-shadow: 0 1px 2px #0006;
}

.unaided:hover { background: #f0d48a; }
.unaided small { font-weight: 600; }
.unaided :global(svg) { fill: currentColor; }

.line[aria-current] { border: 2px solid #a3321a; }

.out {
  position: absolute;
  z-index: 1;
  top: -9px;
  left: 50%;
  translate: -50%;
  padding: 0 5px;
  border-radius: 4px;
  background: #a3321a;
  color: #fff6dd;
  font: 600 0.68rem / 14px var(--font-sans);
  white-space: nowrap;
}

@media (max-width: 860px) {
  .line { flex-wrap: wrap; place-content: start center; gap: 0 3px; min-height: 58px; padding: 4px 0 2px; }
  b { min-width: 0; }
  small { flex-basis: 100%; text-align: center; }
}

@media (max-width: 560px) {
  .logbook { width: calc(100vw - 12px); border-width: 4px; }
  header { grid-template: "title close" "total close" / 1fr auto; gap: 0; padding: 8px 4px 6px 12px; }
  h2 { font-size: 1.25rem; }
  p { font-size: 0.95rem; }
  ol { padding: 12px 5px 8px; }
  li { padding: 3px 2px; }
  small { font-size: min(0.8rem, 3.3vw); }
  small span { display: block; }
  .out { padding: 0 3px; font-size: 0.6rem; }
}
