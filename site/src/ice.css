path { vector-effect: non-scaling-stroke; stroke-linejoin: round }

.halo { fill: none; stroke: rgb(120 200 255 / 0.13); stroke-width: 10 }
.outline { stroke: #f0faff; stroke-width: 1.5 }
.sector { fill: rgb(140 215 255 / 0.08) }
.ring { fill: none; stroke: rgb(255 255 255 / 0.16) }
.buds { fill: rgb(255 255 255 / 0.06); stroke: rgb(255 255 255 / 0.3); stroke-width: 0.75 }
.facets { fill: rgb(255 255 255 / 0.28) }
.tracery { fill: none; stroke: rgb(225 245 255 / 0.28); stroke-width: 0.8 }
