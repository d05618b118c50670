h2, p { margin: 0 }
h2 { font-family: var(--font-heading); font-size: 1.25rem; font-weight: 500 }

.scoreboard { display: grid; grid-template-columns: 1fr auto auto; align-items: center; gap: 0.4rem 0.75rem }
.scoreboard h2 { color: var(--gold) }
.tally { color: var(--mist) }
.forecast { grid-column: 1 / -1; min-height: 1lh }
.shots { font-weight: 600 }

.result {
  position: relative;
  display: grid;
  justify-items: center;
  gap: 0.15rem;
  padding: 0.75rem 1.4rem 1.1rem;
  white-space: nowrap;
  background: rgb(7 18 43 / 0.94);
  border: 1px solid var(--hairline);
  border-radius: 1.1rem;
  animation: appear 0.4s ease-out;
}

.result .stars { font-size: 1.9rem; line-height: 1.2 }
.result p { margin-bottom: 0.5rem; color: var(--mist) }
.keepsake { margin-top: 0.3rem }

.levels { display: grid; grid-template-columns: repeat(6, 1fr); gap: 0.25rem }
.levels button { display: grid; justify-items: center; gap: 0; padding: 0.3rem 0.3rem 0.2rem; border-radius: var(--radius) }
.levels button:hover { background: var(--pane) }
.levels button[aria-current="true"] { background: var(--pane); box-shadow: inset 0 0 0 1.5px var(--gold) }
.levels svg { width: 100%; height: auto; fill: #a9dcff }
.levels .stars { font-size: 0.75rem; line-height: 1.2 }

.stars { color: rgb(160 205 255 / 0.25) }
.earned { color: var(--gold) }

@keyframes appear { from { opacity: 0 } }

@media (max-width: 52rem), (max-height: 30rem) {
  .result { padding: 0.4rem 0.8rem 0.7rem; font-size: 0.85rem }
  .result h2 { font-size: 1rem }
  .result .stars { font-size: 1.3rem }
}

/* A high-contrast theme has no gold, so a star that isn't earned is hollow. */
@media (forced-colors: active) {
  .stars { forced-color-adjust: none; color: transparent; -webkit-text-stroke: 0.05em CanvasText }
  .earned { color: CanvasText }
  .levels svg { fill: CanvasText }
  .levels button[aria-current="true"] { background: Canvas; box-shadow: inset 0 0 0 3px Highlight }
}
