main {
  display: grid;
  grid-template: "stage ." 1fr "stage title" auto "stage panel" minmax(36rem, auto) "stage ." 1fr / auto 23rem;
  justify-content: center;
  column-gap: clamp(1.5rem, 4vw, 4.5rem);
  min-height: 100dvh;
  padding: 1rem 1.5rem;
}

header { grid-area: title; display: flex; flex-wrap: wrap; align-items: center }
h1 { flex: 1; margin: 0; font-size: 1.8rem; font-weight: 500; letter-spacing: -0.01em }
header p { width: 100%; margin-top: 0.25rem; color: var(--mist) }

.stage { grid-area: stage; position: relative; align-self: center; width: min(100dvh - 2rem, 100vw - 31rem) }
.panel { grid-area: panel; margin-top: 0.9rem }
.mode { display: grid; gap: 0.9rem; padding-top: 0.9rem }
.report { min-height: 2lh; margin: 0; color: var(--mist) }

.figures { display: flex; gap: 2.5rem; margin: 0; padding-top: 1rem; border-top: 1px solid var(--hairline) }
.figures dt { color: var(--mist); font-size: 0.85rem }
.figures dd { margin: 0; font-family: var(--font-heading); font-size: 1.8rem; line-height: 1.2 }
.keepsakes { display: grid; grid-auto-flow: column; grid-auto-columns: 1fr; gap: 0.5rem }
.keepsakes > :global(button) { height: 2.6rem }

@media (max-width: 52rem) {
  main { grid-template: "title" auto "stage" auto "panel" 1fr / minmax(0, 34rem); padding: 0.75rem 1rem 1.5rem }
  h1 { font-size: 1.45rem }
  header p { font-size: 0.9rem }
  .stage { justify-self: center; width: min(100%, 80dvh); margin-block: 0.5rem }
  .panel { margin-top: 0 }
}
