form {
  display: flex;
  flex: 1 1 26rem;
  flex-flow: row wrap;
  align-items: center;
  gap: 0.5rem;
}

input { flex: 1 1 12rem; width: auto; min-width: 0; font-family: var(--font-figures) }
p { flex-basis: 100%; margin: 0; color: var(--red-ink); overflow-wrap: anywhere }

@media (max-width: 34rem) {
  label { flex-basis: 100% }
}
