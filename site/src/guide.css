path, circle { vector-effect: non-scaling-stroke; stroke-linejoin: round; stroke-linecap: round }

.guide { transition: opacity 0.25s }
.guide.resting { opacity: 0 }

.ghosts { fill: rgb(143 216 255 / 0.12); stroke: rgb(143 216 255 / 0.6); stroke-dasharray: 2 3 }
.ghosts.wanted { fill: rgb(255 205 100 / 0.88); stroke: none }
.stray-ghosts { fill: rgb(255 110 130 / 0.3); stroke: var(--coral); stroke-width: 1.5 }
.route { fill: none; stroke: white; stroke-width: 2; stroke-dasharray: 0.1 6 }
.stop { fill: white; stroke: var(--night) }
.stop.refused { fill: var(--night); stroke: white }
.speck { fill: white; stroke: rgb(255 255 255 / 0.3); stroke-width: 9 }
