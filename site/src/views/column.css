/* Every size here is a whole number of squares, so that the digits stay on the paper's grid. */
.column { display: flex; flex-wrap: wrap; align-items: start; gap: var(--square); max-width: 100% }

.sum {
  min-width: calc(4 * var(--square));

  header { display: flex; align-items: center; height: var(--square); padding-left: 2px }
  header :global(.tag) { margin-right: auto }
  ol { margin: 0; padding: 0; list-style: none }
}

.line {
  position: relative;
  display: flex;
  justify-content: end;
  width: 100%;
  height: var(--square);
  min-height: 0;
  padding: 0 var(--square);
  border-radius: 0;
}

li:last-child:not(:first-child) .line::before {
  content: "+";
  position: absolute;
  left: 0;
  width: var(--square);
  font: 1rem/var(--square) var(--font-figures);
  text-align: center;
}

header :global(.tool) {
  display: grid;
  place-items: center;
  width: var(--square);
  height: var(--square);
  min-height: 0;
  border-radius: 4px;
  color: var(--pencil);
  font-size: 0.8125rem;

  &:hover { color: var(--ink); background: var(--ruling) }
}

.pin {
  position: absolute;
  right: 0;
  display: grid;
  place-items: center;
  width: var(--square);
  height: var(--square);
  color: var(--pencil);
  font-size: 0.8125rem;
  opacity: 0;
}

.line.moved {
  background: linear-gradient(var(--highlighter) 0 0) center no-repeat;
  background-size: calc(100% - 2 * var(--square)) 80%;
}

button.line:is(:hover, :focus-visible):enabled {
  background: color-mix(in srgb, var(--ruling) 60%, transparent);

  .pin { opacity: 1 }
}

.line[aria-pressed="true"] .pin, header .tool[aria-pressed="true"] {
  color: var(--primary-text);
  opacity: 1;

  :global(svg) { fill: currentColor }
}

/* It takes its width from the sum, and adds none. */
.repeat {
  display: block;
  width: 0;
  min-width: 100%;
  height: calc(2 * var(--square));
  padding: 0 0.5rem;
  border-radius: 4px;
  color: var(--primary-text);
  font-size: 0.75rem;
  line-height: 1.25;
  text-align: center;
  white-space: normal;

  &:hover { background: var(--ruling) }
}

.waiting {
  .unknown, :global(.total) { color: var(--red-ink) }
  .unknown { justify-content: center; font: 1.125rem/var(--square) var(--font-figures) }
}

.note {
  width: calc(12 * var(--square));
  max-width: 100%;
  font-size: 0.875rem;
  line-height: var(--square);

  strong { display: block; color: var(--red-ink); font: italic 700 1.0625rem/var(--square) var(--font-heading) }
}

/* A high-contrast theme drops the highlighter. */
@media (forced-colors: active) {
  .line.moved:not(:focus-visible) { outline: 2px dashed; outline-offset: -3px }
}

@media print {
  .column { break-inside: avoid }
  header :global(.tool), .repeat, .note :global(.offers) { display: none }
}
