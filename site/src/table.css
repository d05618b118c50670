svg { display: block; width: 100%; touch-action: none; user-select: none; overflow: visible }
path, line, circle { vector-effect: non-scaling-stroke; stroke-linejoin: round; stroke-linecap: round }

.glass, .world { cursor: crosshair }
.world { transition: scale 0.9s ease-in-out }
.glass { fill: rgb(8 22 54 / 0.85); stroke: var(--hairline) }
.tick { stroke: rgb(160 205 255 / 0.35) }
.pointer { fill: white }
.hint { fill: rgb(255 217 138 / 0.22); stroke: rgb(255 217 138 / 0.5) }

.missing { fill: rgb(255 217 138 / 0.1) }
.target { fill: none; stroke: var(--gold); stroke-width: 1.5 }
.strays { fill: rgb(255 110 130 / 0.75); stroke: var(--coral) }

@media (prefers-reduced-motion: reduce) {
  .world { transition: none }
}

/* The pointer is outside the glass, on the theme's own background. */
@media (forced-colors: active) {
  .pointer { fill: CanvasText }
}
