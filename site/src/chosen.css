.choices { display: grid; grid-template-columns: auto 1fr 4.5rem auto 13rem; align-items: center; gap: 0.4rem 0.75rem }
label { color: var(--mist) }
input, select { width: 100%; min-width: 0; height: 2.6rem }
.size { font-variant-numeric: tabular-nums; white-space: nowrap }

@media (max-width: 40rem) {
  .choices { grid-template-columns: auto 1fr 3rem }
  select { grid-column: span 2 }
}
