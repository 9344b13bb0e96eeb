.paper {
  border-radius: 4px;
  background: var(--paper);
  color: var(--ink);
  box-shadow: 0 1px 2px #0003, 0 6px 16px -8px #0004;
}

.squares {
  display: flex;
  flex-wrap: wrap;
  align-items: start;
  gap: var(--square);
  min-height: calc(8 * var(--square));
  padding: var(--square);
  background:
    linear-gradient(var(--ruling) 1px, transparent 0),
    linear-gradient(90deg, var(--ruling) 1px, transparent 0);
  background-size: var(--square) var(--square);
}

.paper > header {
  display: flex;
  flex-wrap: wrap;
  align-items: start;
  gap: 0.75rem 1.5rem;
  padding: 1rem var(--square);
  border-bottom: 1px solid light-dark(#e9a9a3, #6b3b38);
}

.blank {
  display: grid;
  justify-items: center;
  gap: 0.75rem;
  margin: auto;
  text-align: center;

  p { margin: 0; font: italic 1.25rem var(--font-heading) }
  button { white-space: normal }
}

.limit {
  display: flex;
  align-items: center;
  gap: 0.5rem;
  white-space: nowrap;

  select { width: auto }
}

footer {
  display: flex;
  flex-wrap: wrap;
  justify-content: space-between;
  gap: 0 1rem;
  padding: 0.375rem var(--square);
  border-top: 1px solid var(--ruling);

  p { margin: 0 }
  .hint { color: var(--pencil) }
}

@media (max-width: 30rem) {
  .paper > header { justify-content: space-between; column-gap: 0; padding-inline: 0.75rem }
}

/* On screen, the field's label gives the unit. */
.unit { display: none; margin: 0 }

@media print {
  .unit { display: block }
  .paper { box-shadow: none }
  .paper > header, .hint { display: none }
}
