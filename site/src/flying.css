path, circle { vector-effect: non-scaling-stroke; stroke-linejoin: round; stroke-linecap: round }

.trail { fill: none; stroke: rgb(255 255 255 / 0.8); stroke-width: 2 }
.speck { fill: white; stroke: rgb(255 255 255 / 0.35); stroke-width: 12 }
.echo { opacity: 0.35 }
.echo .trail { stroke-width: 1 }
.echo .speck { stroke-width: 0 }

.flash { fill: rgb(255 255 255 / 0.7); opacity: 0; animation: flash 0.5s ease-out }
.refused .flash { fill: none; stroke: var(--coral); stroke-dasharray: 2 3 }

.ripple {
  fill: none;
  stroke: white;
  opacity: 0;
  transform-box: fill-box;
  transform-origin: center;
  animation: ripple 0.5s ease-out;
}

.refused .ripple { stroke: var(--coral) }

@keyframes flash { 25% { opacity: 1 } }
@keyframes ripple { from { opacity: 1; scale: 0.1 } }
