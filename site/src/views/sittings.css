/* The tabs wrap, so that every sitting's letters stay in sight on a phone. */
.sittings {
  flex-wrap: wrap;
  gap: 0 1.25rem;
  padding-inline: var(--square);
  overflow: visible;

  :global([role="tab"]) { max-width: 100%; height: auto; padding-block: 0.5rem; white-space: normal }
}

.label { text-align: start }
.label strong { margin-right: 0.25rem }
.waiting { margin-left: 0.25rem; color: var(--red-ink); font-weight: 400 }
.panel { margin: 0; padding: 0 }

@media (max-width: 30rem) {
  .sittings { padding-inline: 0.75rem }
}

@media print {
  .sittings { display: none }
}
