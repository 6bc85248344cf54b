@import "stet/look";

@palette { color: #f2b544; gray: warm }

:root {
  --font-heading: "Iowan Old Style", "Palatino Linotype", Georgia, serif;
  --night: #14111a;
  --sleeve: #322b40;
  --chalk: #f4ecdc;
  --lamp: #f2b544;
}

/* --tint is a player's number. Steps of the golden angle keep neighbors' hues far apart, and the
   lightness swings too, to tell apart the hues that come round again. */
.tinted {
  --cable: oklch(calc(0.77 + 0.11 * sin(var(--tint) * 120deg)) 0.15 calc(25 + var(--tint) * 137.5));
}

.kind-split { --kind: #ff8f80 }
.kind-breakaway { --kind: #f5a9e1 }
.kind-merger { --kind: #7fe0c3 }
.kind-reunion { --kind: var(--lamp) }
.kind-revival { --kind: #b3b9d6 }

body { background: var(--night) }
