/* The chart takes whatever height is left, so that a year and its stages are seen together. A
   little of what follows shows below, as a sign that there's more. */
.first-screen { display: flex; flex-direction: column; min-height: calc(100svh - 2.75rem) }
.first-screen > :is(.alert, .empty) { margin: 0 var(--gutter) 0.75rem }
.empty { flex: 1; align-content: center }
