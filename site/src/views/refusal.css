.refusal { width: min(34rem, 100vw - 1rem) }
.refusal[open] { display: flex; flex-direction: column }

/* Only the list scrolls, or focusing the last button would carry the title out of sight. */
ul { display: grid; gap: 0.5rem; min-height: 3rem; padding: 0; overflow-y: auto; list-style: none }

li {
  padding: 0.625rem 0.875rem;
  border: 1px solid var(--border);
  border-radius: var(--radius);
  background: var(--paper);
  color: var(--ink);
}

strong { color: var(--red-ink) }
footer { display: flex; flex-wrap: wrap; justify-content: end; gap: 0.5rem }
