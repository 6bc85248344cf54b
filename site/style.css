@import "stet/look";

@palette { color: #8d6fd1; buttons: ink }

:root {
  --font-heading: "Iowan Old Style", "Palatino Linotype", Georgia, serif;
  --gutter: clamp(0.75rem, 2.5vw, 2rem);
  --night: var(--background);
  --sleeve: #322b40;
  --chalk: #f4ecdc;
  --lamp: #f2b544;
}

/* --tint is a player's number. Steps of the golden angle keep neighbors' hues far apart, and the
   lightness swings too, to tell apart the hues that come round again. */
.tinted {
  --cable: oklch(calc(0.77 + 0.11 * sin(var(--tint) * 120deg)) 0.15 calc(25 + var(--tint) * 137.5));
}

.kind {
  color: var(--kind);
  font-size: 0.72rem;
  font-weight: 700;
  letter-spacing: 0.08em;
  text-transform: uppercase;
}
.kind-split { --kind: #ff8f80 }
.kind-breakaway { --kind: #f5a9e1 }
.kind-merger { --kind: #7fe0c3 }
.kind-reunion { --kind: var(--lamp) }
.kind-revival { --kind: #b3b9d6 }

