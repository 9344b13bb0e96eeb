.refusal { width: min(34rem, 100vw - 1rem) }

ul { display: grid; gap: 0.5rem; padding: 0; list-style: none }

li {
  padding: 0.625rem 0.875rem;
  border: 1px solid var(--border);
  border-radius: var(--radius);
  background: var(--paper);
  color: var(--ink);
}

strong { color: var(--red-ink) }
footer { display: flex; flex-wrap: wrap; justify-content: end; gap: 0.5rem }
