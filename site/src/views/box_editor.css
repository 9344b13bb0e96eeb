.editor { width: min(38rem, 100vw - 1rem) }

[aria-pressed="true"] { background: var(--primary); color: var(--primary-foreground) }
textarea { min-height: 8rem; font-family: var(--font-figures) }
[role="alert"] { margin: 0; color: var(--red-ink); overflow-wrap: anywhere }
