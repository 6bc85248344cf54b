/* The chart takes whatever height is left, so that a year and its stages are seen together. A
   little of what follows shows below, as a sign that there's more. */
.first-screen { display: flex; flex-direction: column; min-height: calc(100svh - 2.75rem) }
.first-screen > :is(.alert, .empty) { margin: 0 var(--gutter) 0.75rem }
.empty { flex: 1; align-content: center }

.liner-notes {
  display: grid;
  grid-template-columns: minmax(0, 1fr);
  gap: 3rem;
  padding: 0.9rem var(--gutter) 4rem;
}
.liner-notes :global(h2) { color: var(--chalk); font: italic 700 1.5rem var(--font-heading) }

.side-by-side { display: grid; grid-template-columns: minmax(0, 1fr); align-items: start; gap: 3rem }

@media (min-width: 56rem) {
  .side-by-side { grid-template-columns: minmax(0, 2fr) minmax(0, 3fr) }
}
