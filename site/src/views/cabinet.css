.cabinet {
  display: grid;
  grid-template:
    "screen inside" auto
    "screen controls" 1fr
    "face face" auto / minmax(0, 1fr) 31%;
  gap: 8px 16px;
  padding: 16px 14px 14px;
  border-radius: 30px 30px 14px 14px;
  background:
    repeating-linear-gradient(91deg, #0000 0 7px, #00000010 8px 10px, #0000 11px 19px, #ffffff08 21px),
    linear-gradient(#ffffff14, #0000 30%, #0004),
    var(--wood);
  box-shadow: inset 0 2px 1px #ffffff33, inset 0 -3px 2px #0006, 0 10px 30px #0008;
}

.wren { --wood: #6d4020; }
.linnet { --wood: #672b22; }
.starling { --wood: #2d3140; }
.curlew { --wood: #75562a; }
.nightjar { --wood: #41284a; }
.albatross { --wood: #27565a; }

.inside { grid-area: inside; }
.inside :global(svg) { max-width: 84%; margin: 0 auto 5px; }
.face { grid-area: face; margin-top: 6px; }

.controls {
  grid-area: controls;
  align-self: end;
  display: flex;
  flex-wrap: wrap;
  align-items: center;
  justify-content: center;
  gap: 6px 8px;
}

.controls p { flex-basis: 100%; }
.knob { width: min(100% - 70px, 54%); }

button {
  width: auto;
  padding: 7px;
  border-radius: 5px;
  background: linear-gradient(#fff6dd, #d3bb8a);
  box-shadow: 0 3px 0 #2a1a0e;
  color: #33261a;
  font-size: 0.8rem;
  font-weight: 700;
}

button[aria-pressed="true"] { translate: 0 2px; background: #ffc65c; box-shadow: 0 0 12px #ffc65c; }

p { margin: 0; font-size: 0.8rem; font-variant-numeric: tabular-nums; text-align: center; white-space: nowrap; }

@media (max-width: 560px) {
  .cabinet {
    grid-template:
      "screen screen" 15.5rem
      "face face" auto
      "inside controls" auto / 2fr 3fr;
    gap: 10px 16px;
    padding: 10px 8px 12px;
    border-radius: 24px 24px 14px 14px;
  }

  .face { margin: 0; }
  .controls { align-self: center; }
}
