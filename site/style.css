@import "stet/look";

@palette { color: #24478f; gray: warm }

/* What the views share. Each one's own rules are beside it, in src/views. */
:root {
  --font-heading: "Iowan Old Style", Charter, Georgia, "Liberation Serif", serif;
  --font-figures: ui-monospace, "SF Mono", Menlo, Consolas, "DejaVu Sans Mono", monospace;
  --radius: 6px;

  /* The side of one square of the paper, which holds one digit. */
  --square: 1.5rem;
  --desk: light-dark(#ece7dc, #17181b);
  --paper: light-dark(#fffef8, #20242c);
  --ruling: light-dark(#e0eaf2, #2b323e);
  --ink: light-dark(#17294f, #e6ebf5);
  --pencil: light-dark(#656b76, #9da5b3);
  --red-ink: light-dark(#b3261e, #ff958a);
  --highlighter: light-dark(#ffe86b80, #d9b83038);
}

@media (pointer: coarse) and (min-width: 40rem) {
  :root { --square: 1.75rem }
}

html, body { background: var(--desk) }

.page {
  display: grid;
  grid-template-columns: minmax(0, 1fr);
  gap: 1rem;
  max-width: 80rem;
  margin-inline: auto;
  padding: 1.25rem clamp(0.5rem, 2.5vw, 2rem) 3rem;
}

.masthead {
  display: flex;
  align-items: center;
  justify-content: space-between;
  gap: 0.5rem 1rem;
  flex-wrap: wrap;

  hgroup { display: flex; flex-flow: row wrap; align-items: baseline; gap: 0 1rem }
  h1 { font-size: 1.75rem; color: var(--ink) }
  p { margin: 0 }
}

/* src/messages.stet says why a toast has a blank button, which comes with a hint of its key. */
.toast :is(button:empty, kbd) { display: none }

@media print {
  /* Paper is white even in dark mode, whose pale ink wouldn't show on it. */
  :root { color-scheme: light }
  html, body { background: white }
  .page { padding: 0 }
  .masthead :is(p, .row) { display: none }
}
