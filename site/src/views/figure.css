.figure {
  font-family: var(--font-figures);
  font-size: calc(var(--square) * 0.78);
  line-height: var(--square);
  letter-spacing: calc(var(--square) - 1ch);
  white-space: nowrap;

  /* The spacing all comes after each digit, so half of it is moved in front. */
  position: relative;
  left: calc((var(--square) - 1ch) / 2);
}

.zeros { opacity: 0.45 }
