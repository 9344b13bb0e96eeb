.tag {
  display: inline-grid;
  place-items: center;
  width: 1.125rem;
  height: 1.125rem;
  border-radius: 50%;
  background: oklch(0.48 0.13 var(--hue));
  color: white;
  font: 700 0.6875rem/1 var(--font-sans);
  print-color-adjust: exact;
}
