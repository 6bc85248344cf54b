.venue {
  display: grid;
  grid-template-columns: 9rem minmax(0, 1fr) auto;
  align-items: center;
  gap: 0.25rem 2rem;
  padding: 0.9rem var(--gutter) 0.25rem;
  background: var(--sidebar);
  border-block: 1px solid var(--border);
}

/* This keeps its height when it's empty, so that nothing jumps from one year to the next. */
.footlights { grid-area: 2 / 3; height: 2rem }
.headlines { margin: 0; overflow: hidden; font-size: 0.85rem; text-overflow: ellipsis; white-space: nowrap }

.marquee { display: grid; grid-row: span 2; grid-template-columns: 1fr auto; align-items: center; gap: 0.4rem }
h2 { grid-column: span 2; color: var(--lamp); font-size: 3.25rem; line-height: 1; font-variant-numeric: lining-nums }
h2 small { display: block; color: var(--muted-foreground); font: 0.8rem/1.6 var(--font-sans) }
h2 .count { color: var(--chalk); font-size: 0.95rem; letter-spacing: normal }
input { min-width: 0; accent-color: var(--lamp) }

.stages { display: flex; grid-column: span 2; gap: 1.1rem; min-height: 9.9rem; overflow-x: auto }
.stages > p { align-self: center }
.stage { flex: 0 1 calc(var(--width) * 1.08); min-width: calc(var(--width) * 0.9); margin: 0 }
.stage svg { display: block; width: 100%; height: auto; border-radius: 6px }
figcaption { padding-top: 0.35rem; color: var(--chalk); font: italic 700 1rem var(--font-heading); text-align: center; overflow-wrap: anywhere }
figcaption small { color: var(--lamp); font: 0.75rem var(--font-sans); white-space: nowrap }

.empty-stage { width: 17rem; height: auto; margin-bottom: 1rem; border-radius: 8px }
.empty-stage .beam { fill: var(--chalk); opacity: 0.25 }

.backdrop { fill: #201a2e }
.boards { fill: #6e4b31 }
.apron { fill: #35241b }
.curtain { fill: #7d1f35 }
.bulbs { stroke: var(--lamp); stroke-width: 3; stroke-linecap: round; stroke-dasharray: 0 12 }

.performer { cursor: pointer; outline: none }
.performer text { fill: var(--chalk); font-size: 10px; text-anchor: middle }
.beam { fill: var(--cable); opacity: 0.08; transition: opacity 0.2s }
.performer:is(:hover, [aria-pressed="true"]) .beam { fill: var(--chalk); opacity: 0.28 }
.performer:focus-visible .beam { stroke: white; stroke-width: 2; opacity: 0.45 }

@media (prefers-reduced-motion: no-preference) {
  .performer { transition: translate 0.3s }
  .entrance { animation: walk-on 0.35s calc(var(--cue) * 60ms) cubic-bezier(0.3, 1.5, 0.6, 1) backwards }
}

@keyframes walk-on {
  from { opacity: 0; translate: 0 -26px }
}

@media (max-width: 40rem) {
  .venue { grid-template-columns: minmax(0, 1fr) }
  .marquee { grid-template-columns: auto 1fr auto; gap: 1rem }
  .stages { grid-column: auto }
  .footlights { grid-area: 4 / 1 }
  .headlines { min-height: 3lh; white-space: normal }
  h2 { grid-column: auto; font-size: 2rem }
  h2 .count { display: inline-block; min-width: 5.2em }
}
