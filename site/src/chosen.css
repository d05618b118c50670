.choices { display: grid; grid-template-columns: auto 1fr 3.5rem auto 10.5rem auto; align-items: center; gap: 0.4rem 0.75rem }
label { color: var(--mist) }
input[type="range"], select { width: 100%; min-width: 0; height: 2.6rem }
.size { font-variant-numeric: tabular-nums; white-space: nowrap }
.holes { display: flex; align-items: center; gap: 0.5rem; min-height: 2.6rem; white-space: nowrap }

/* The slider needs the room that the holes would take. */
@media (max-width: 48rem) {
  .choices { grid-template-columns: auto 1fr 3.5rem auto 10.5rem }
  .holes { grid-column: 2 / -1; justify-self: start; min-height: 2.25rem }
}

@media (max-width: 40rem) {
  .choices { grid-template-columns: auto 1fr 3rem; row-gap: 0.25rem }
  input[type="range"], select { height: 2.25rem }
  select { grid-column: span 2 }
}
