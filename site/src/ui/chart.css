.sleeve { fill: var(--sleeve); stroke: var(--sleeve); stroke-width: 9; stroke-linejoin: round }

.strand { fill: var(--cable); stroke: var(--cable); stroke-width: 1.6; stroke-linejoin: round }
.strand.waiting { fill: none; stroke-dasharray: 0.5 4.5; stroke-linecap: round }

svg { display: block; max-width: none }
.tick rect { fill: var(--night) }
.tick text { fill: var(--muted-foreground); font-size: 11px; text-anchor: middle }
