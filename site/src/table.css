svg { display: block; width: 100%; cursor: crosshair; touch-action: none; user-select: none; overflow: visible }
path, line, circle { vector-effect: non-scaling-stroke; stroke-linejoin: round; stroke-linecap: round }

.world { transition: scale 0.9s ease-in-out }
.glass { fill: rgb(4 12 34 / 0.35); stroke: var(--hairline) }
.tick { stroke: rgb(160 205 255 / 0.35) }
.needle { fill: white }
