.controls { display: grid; gap: 0.75rem }

.frosts { display: grid; grid-template-columns: repeat(3, 1fr); gap: 0.5rem }
.frosts button { height: 3rem; color: var(--mist) }
.frosts button[aria-pressed="true"] { color: white; background: var(--accent); box-shadow: inset 0 0 0 1.5px var(--ice) }
.frosts svg { width: 1.9rem; height: 1.8rem }
.frosts path { fill: none; stroke: currentColor; stroke-width: 1.6; stroke-linejoin: round; stroke-linecap: round }

.sliders { display: grid; grid-template-columns: auto 1fr 3rem; align-items: center; gap: 0.1rem 0.75rem }
.sliders label { color: var(--mist) }
.sliders input { width: 100%; min-width: 0 }
.nudges { display: flex; align-items: center; margin-inline: -0.6rem }
.nudges button { flex: none; touch-action: manipulation }
.reading { text-align: end; font-variant-numeric: tabular-nums }

.actions { display: grid; grid-template-columns: 1fr auto auto; gap: 0.5rem }
.actions button { height: 2.6rem }

/* In a window that's narrower than a 360 px phone, these rows' padding could make the page scroll
   sideways. app.css does the same for the row of keepsakes. */
@media (width < 22.5rem) {
  .frosts button, .actions .primary { padding-inline: 0 }
}
