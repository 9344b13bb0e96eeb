.box {
  display: grid;
  gap: 0.75rem;
  padding: 0.875rem clamp(0.5rem, 1.5vw, 1.125rem);
  border-radius: 12px;
  background:
    repeating-linear-gradient(179.4deg, #0000 0 5px, #2a12040f 6px, #0000 8px 17px),
    linear-gradient(light-dark(#855231, #4e311e), light-dark(#693d21, #3b2415));
  color: #fbeedd;
  box-shadow: inset 0 1px #fff4, inset 0 -3px #0004, 0 10px 20px -10px #0008;
}

header {
  display: flex;
  flex-wrap: wrap;
  align-items: center;
  gap: 0.5rem 0.875rem;
  min-height: 2rem;

  button { border: 1px solid #fbeedd55; background: #0003; color: inherit }
  button:hover { background: #0005 }
}

/* The maker's brass plate. */
h2 {
  margin: 0;
  padding: 0.25rem 0.875rem;
  border-radius: 3px;
  background: linear-gradient(160deg, #f0dba0, #cfab58);
  color: #3a2806;
  font: 700 1.0625rem/1.25 var(--font-heading);
  letter-spacing: 0.02em;
  box-shadow: inset 0 0 0 1px #fff5, 0 1px 2px #0008;
}

p { margin: 0; font-size: 0.875rem }
.summary { margin-right: auto }

.lining {
  display: grid;
  gap: 0.75rem;
  padding: clamp(0.5rem, 1.2vw, 0.875rem);
  border-radius: 6px;
  background: light-dark(#392113, #1f130b);
  box-shadow: inset 0 2px 8px #0009;
}

ul {
  display: grid;
  grid-template-columns: repeat(auto-fill, minmax(3.25rem, 1fr));
  gap: 0.3125rem;
  margin: 0;
  padding: 0;
  list-style: none;
}

.slot { display: block; width: 100%; border-radius: 3px }
.slot:focus-visible, .slot[aria-expanded="true"], header button:focus-visible { outline: 2px solid #ffe08a; outline-offset: 1px }
.slot:hover .block { filter: brightness(1.12) }

.block {
  display: grid;
  place-content: center;
  justify-items: center;
  gap: 2px;
  height: 2.75rem;
  border-radius: 3px;
  background: linear-gradient(115deg, #b4bbc3, #e9edf1 40%, #c9cfd6 65%, #a9b1ba);
  color: #1f2630;
  font: 0.75rem/1.1 var(--font-figures);
  overflow-wrap: anywhere;
  box-shadow: inset 0 1px #fffb, inset 0 -2px #0003, 0 1px 2px #000a;
}

.taken {
  background: oklch(0.27 0.05 var(--hue));
  color: white;
  box-shadow: inset 0 0 0 1.5px oklch(0.7 0.12 var(--hue)), inset 0 3px 6px #0008;
}

.holder { display: flex; align-items: center; gap: 2px }

.struck {
  background: linear-gradient(to top left, #0000 calc(50% - 1.5px), #f2594b 50%, #0000 calc(50% + 1.5px)), #1c110a;
  color: #d9c9ba;
  box-shadow: inset 0 0 0 1px #f2594b99;
}

/* A high-contrast theme drops gradients, so this draws a cross in its own colours, behind the size. */
@media screen and (forced-colors: active) {
  .struck {
    --stroke: #0000 calc(50% - 1.5px), CanvasText 0 calc(50% + 1.5px), #0000 0;
    forced-color-adjust: none;
    background: linear-gradient(to top left, var(--stroke)), linear-gradient(to top right, var(--stroke)), Canvas;
    color: CanvasText;
    box-shadow: none;

    .size { background: Canvas; outline: 2px solid Canvas }
  }
}

@media print {
  .box, .lining, h2, .block { background: none; color: black; box-shadow: none }
  .box { break-inside: avoid }
  .lining, h2 { padding: 0 }
  .block { border: 1px solid #bbb }
  .taken { border: 2px solid black }
  .struck { border-style: dashed; text-decoration: line-through }
  header button, .hint { display: none }
}
