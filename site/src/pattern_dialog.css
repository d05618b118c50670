.patterns { width: min(48rem, 100vw - 2rem); max-width: none }

header { display: flex; align-items: center; justify-content: space-between }
h2 { margin: 0; font-family: var(--font-heading); font-size: 1.4rem; font-weight: 500 }
p { margin: 0; color: var(--mist) }

.sheets { display: grid; grid-template-columns: repeat(auto-fit, minmax(15rem, 1fr)); gap: 1.5rem }
section { display: grid; grid-template-rows: auto 1fr auto; gap: 0.75rem }
.paper { width: 100%; height: auto; aspect-ratio: 186 / 240; font-family: Georgia, serif; background: white; border-radius: 6px }

@media print {
  header, p, .options, .row, .whole { display: none }
  .patterns, .sheets { display: block; width: auto; padding: 0; background: white; border-radius: 0; box-shadow: none }
  .paper { width: 186mm; max-width: 100% }
}
