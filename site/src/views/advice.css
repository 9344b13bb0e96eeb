p { margin: 0 }

/* A row of offers is two squares high, so that the sums below stay on the paper's grid. */
.offers { display: flex; flex-wrap: wrap; column-gap: 0.375rem }

button {
  height: calc(1.5 * var(--square));
  min-height: 0;
  line-height: 1;
  margin-block: calc(var(--square) / 4);
  border: 1px solid var(--primary-text);
  background: var(--paper);
  color: var(--primary-text);
  font-variant-numeric: tabular-nums;

  &:hover { background: var(--ruling) }
}
