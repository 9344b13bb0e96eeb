.sitting { display: grid; grid-template-columns: minmax(0, 1fr); gap: 1rem }
h2 { margin: 0; color: var(--ink) }

@media screen {
  .other, h2 { display: none }
}

@media print {
  .sitting + .sitting { break-before: page }
}
