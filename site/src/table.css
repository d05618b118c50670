svg { display: block; width: 100%; cursor: crosshair; touch-action: none; user-select: none; overflow: visible }
path, line, circle { vector-effect: non-scaling-stroke; stroke-linejoin: round; stroke-linecap: round }

.world { transition: scale 0.9s ease-in-out }
.glass { fill: rgb(4 12 34 / 0.35); stroke: var(--hairline) }
.tick { stroke: rgb(160 205 255 / 0.35) }
.needle { fill: white }

.ghosts { fill: rgb(143 216 255 / 0.12); stroke: rgb(143 216 255 / 0.6); stroke-dasharray: 2 3 }
.route { fill: none; stroke: white; stroke-width: 2; stroke-dasharray: 0.1 6 }
.stop { fill: white; stroke: var(--night) }
.stop.refused { fill: var(--night); stroke: white }
.speck { fill: white; stroke: rgb(255 255 255 / 0.3); stroke-width: 9 }
