.figure { stroke-linecap: round; stroke-linejoin: round }
.body { fill: var(--cable) }
.legs, .arm, .metal, .neck, .ebony, .tambourine { fill: none }
.legs { stroke: color-mix(in oklab, var(--cable) 70%, black); stroke-width: 4.5 }
.arm { stroke: var(--cable); stroke-width: 3.2 }
.metal { stroke: #c5c3cf; stroke-width: 1.2 }
.neck { stroke: #c99a5b; stroke-width: 2.4 }
.ebony { stroke: var(--night); stroke-width: 2; stroke-linecap: butt }
.ivory, .lacquer, .wood, .brass { stroke: var(--night); stroke-width: 0.8 }
.ivory { fill: var(--chalk) }
.lacquer { fill: #e2483d }
.wood { fill: #b4622d }
.brass { fill: var(--lamp) }
.tambourine { stroke: var(--lamp); stroke-width: 2.4; stroke-dasharray: 3 2.2 }
