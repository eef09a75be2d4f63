@import "stet/look";

@palette { color: #e2b356; gray: warm }

:root {
  --font-heading: "Iowan Old Style", "Palatino Linotype", Palatino, Georgia, "Liberation Serif", serif;
  --cream: #f4e6c5;
  --faded: #bfae8e;
  --brass: #e2b356;
  --glass: #14110d;
  --shared: #e0752d;
  --needle: #ff6a4d;
}

body {
  min-height: 100dvh;
  background: radial-gradient(130% 90% at 50% 0, #33261b, #15100c 75%) #15100c;
  color: var(--cream);
}

/* Each drawing fills its element, so that the pointer's position can be scaled exactly. */
main svg[role] { display: block; width: 100%; height: auto; user-select: none; }

.station-beacon { --station: #ffd966; }
.station-moth { --station: #cdb0ff; }
.station-waltz { --station: #ff9ec7; }
.station-luna { --station: #e6ecf5; }
.station-kettle { --station: #ffa470; }
.station-sleeper { --station: #8fb4ff; }
.station-fathom { --station: #5fe0dc; }
.station-derby { --station: #a6e570; }

/* The drawings grow with the page's width, so limiting that keeps the graph within a short window. */
.workshop {
  max-width: clamp(1060px, 172vh, 1640px);
  margin-inline: auto;
  padding: 12px 24px 20px;
  background: none;
  color: inherit;
}

.workshop > header {
  display: flex;
  flex-wrap: wrap;
  align-items: center;
  gap: 6px 24px;
  margin-bottom: 14px;
}

h1 { margin: 0; font-size: 1.7rem; font-style: italic; font-weight: 600; color: var(--brass); }

.job {
  padding: 0;
  display: grid;
  grid-template-columns: minmax(0, 11fr) minmax(0, 9fr);
  align-items: start;
  gap: 22px;
}

.job > section { display: grid; grid-template-columns: minmax(0, 1fr); gap: 12px; }

/* The only toast is the notice of a failed save, which has its own Dismiss. */
.toasts { --toasts-inset: auto 1rem 1rem; width: fit-content; margin-inline: auto; color: var(--cream); }
.toast kbd, .toast-dismiss { display: none; }

/* In one column, the graph comes straight after the mat, so that both are in sight during a drag. */
@media (max-width: 960px) {
  .workshop { max-width: 720px; padding: 8px 12px 20px; }
  .workshop > header { gap: 0 12px; margin-bottom: 10px; }
  .workshop [role="tablist"] { order: 1; flex-basis: 100%; justify-content: space-between; gap: 0; }
  .job { grid-template-columns: minmax(0, 1fr); gap: 10px; }
  .job > section { display: contents; }
  .graph { order: 1; }
  .tools { order: 2; }
  .cabinet { order: 3; }
  .stations { order: 4; }
  .nameplate { order: 5; }
}

@media (max-width: 560px) {
  h1 { font-size: 1.45rem; }
  .workshop [role="tab"] { gap: 1px; font-size: 0.82rem; }
}
