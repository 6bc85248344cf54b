.sleeve { fill: var(--sleeve); stroke: var(--sleeve); stroke-width: 9; stroke-linejoin: round }

.strand {
  --shade: color-mix(in oklab, var(--cable) var(--strength, 100%), var(--sleeve));
  fill: var(--shade);
  stroke: var(--shade);
  stroke-width: 1.6;
  stroke-linejoin: round;
  cursor: pointer;
  transition: fill 0.4s, stroke 0.4s;
}
.strand.dotted { fill: none; stroke-dasharray: 0.5 5; stroke-linecap: round; stroke-width: 2 }
.strand.hollow { fill: transparent; stroke-width: 1.3 }
.following .strand { --strength: 72% }
.following .strand.stranger { --strength: 18% }
.following .strand.chosen { --strength: 100%; stroke-width: 3.5 }
.following .strand.chosen.hollow { stroke-width: 2.2 }

/* It's a little wider than the dots, and stops short of the next dotted cable. */
.underlay { fill: none; stroke: transparent; stroke-width: 4; stroke-linecap: round; cursor: pointer }

.fade { pointer-events: none }
stop { stop-color: var(--night) }

#chart { display: grid; flex: auto; max-height: max(24rem, 100svh - 21.75rem); overflow: auto }
#chart.under-caption { max-height: max(22rem, 100svh - 24rem) }
#canvas { display: grid; grid-template-rows: auto 1fr }
svg { display: block; max-width: none; user-select: none }
#braid { min-height: 100% }
#ruler { position: sticky; top: 0; background: var(--night) }

.year { fill: transparent }
.year:nth-child(odd) { fill: #ffffff05 }
.year.lit { fill: color-mix(in srgb, var(--lamp) 16%, transparent) }
.tick.lit rect { fill: var(--lamp) }
.tick.lit text { fill: var(--night); font-weight: 700 }
.tick rect { fill: var(--night) }
.tick text { fill: var(--muted-foreground); font-size: 11px; text-anchor: middle }

.labels { pointer-events: none }
.player-name { fill: var(--night); font-size: 10px; font-weight: 600 }
.player-name.stranger { fill: #c9c3d6; font-weight: 400 }
.band-name {
  fill: var(--chalk);
  font: italic 700 13px var(--font-heading);
  stroke: var(--sleeve);
  stroke-width: 3;
  stroke-linejoin: round;
  paint-order: stroke;
  pointer-events: auto;
  cursor: pointer;
}
.band-name:hover { text-decoration: underline }
.tag rect { fill: var(--night); stroke: var(--kind) }
.tag text {
  fill: var(--kind);
  font-size: 9px;
  font-weight: 700;
  letter-spacing: 0.04em;
  text-anchor: middle;
  text-transform: uppercase;
}

#overview { flex: 1 0 24rem; container-type: size }
#overview > :global(*) { height: 100cqh }
#overview #canvas { display: block; width: min(100cqw, 100cqh * var(--shape)) }
#overview :is(#ruler, #braid) { position: static; width: 100%; height: auto; min-height: 0 }
