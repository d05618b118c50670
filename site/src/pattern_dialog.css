.patterns { width: min(48rem, 100vw - 2rem); max-width: none }

header { display: flex; align-items: center; justify-content: space-between }
h2 { margin: 0; font-family: var(--font-heading); font-size: 1.4rem; font-weight: 500 }
p { margin: 0; color: var(--mist) }

.summary { display: grid; grid-template-columns: 1fr auto; align-items: center; gap: 0.25rem 1rem; margin-top: 0.5rem }
.summary > p { color: var(--frost) }
.offer { display: grid; align-items: center; min-height: 2.6rem }

.sheets { display: grid; grid-template-columns: repeat(2, minmax(0, 1fr)); gap: 0.75rem 1.5rem }
section { display: grid; grid-row: span 3; grid-template-rows: subgrid; align-items: start }

/* A folding sheet is 186 by 240 mm, as pattern/folding.stet says. Both previews take its shape. */
.paper { width: 100%; height: auto; aspect-ratio: 186 / 240; font-family: Georgia, serif; background: white; border-radius: 6px }
figure { position: relative; margin: 0 }
figcaption { position: absolute; inset: auto 0 2%; text-align: center; font-size: 0.8rem; color: #b02a42 }

@media screen {
  /* It hangs from the top, so that the slider stays under the pointer as the words below it change. */
  .patterns { margin-top: 1rem }
  .whole path { vector-effect: non-scaling-stroke; stroke-width: 0.8 }
}

@media screen and (max-width: 40rem) {
  .patterns { max-height: calc(100dvh - 1rem); margin-block: 0.5rem auto; padding: 0.5rem 0.75rem 0.75rem }
  header, .options, .sheets { margin-block: 0.25rem 0 }
  .summary { grid-template-columns: 1fr; margin-top: 0 }
  .sheets { gap: 0.4rem 0.75rem; font-size: 0.85rem }
  .row button { width: 100%; padding-inline: 0 }
}

@media print {
  header, p, .options, .row, .whole { display: none }
  .patterns, .sheets { display: block; width: auto; padding: 0; background: white; border-radius: 0; box-shadow: none }

  /* The sheet prints at its true 186 mm. Wide margins trim its blank sides, since shrinking it would
     narrow every gap. */
  .folding { display: flex; justify-content: center; overflow: hidden }
  .paper { flex: none; width: 186mm; max-width: none }
}
