main {
  --panel-width: 23rem;
  --gutter: clamp(1rem, 4vw, 4.5rem);
  --smallest-table: 11rem;

  display: grid;
  grid-template:
    "stage ." 1fr
    "stage title" auto
    "stage panel" minmax(34rem, auto)
    "stage ." 1fr
    / auto var(--panel-width);
  justify-content: center;
  column-gap: var(--gutter);
  min-height: 100dvh;
  padding: 1rem 1.5rem;
}

header { grid-area: title; display: flex; flex-wrap: wrap; align-items: center }
h1 { flex: 1; margin: 0; font-size: 1.8rem; font-weight: 500; letter-spacing: -0.01em }
header p { width: 100%; margin-top: 0.25rem; color: var(--mist) }

/* In a short window, the table stays in view while the panel scrolls. The 4rem is for the margins:
   main's padding on both sides, and 1rem to spare. */
.stage {
  --room: min(100dvh - 2rem, 100vw - var(--panel-width) - var(--gutter) - 4rem);
  --size: max(var(--room), var(--smallest-table));

  grid-area: stage;
  position: sticky;
  top: calc(50dvh - var(--size) / 2);
  align-self: start;
  width: var(--size);
  display: grid;
  grid-template-columns: 100%;
  place-items: center;
}

/* A result lies on the table. If it's the taller one, it makes room for itself. */
.stage > :global(*) { grid-area: 1 / 1 }

.panel { grid-area: panel; margin-top: 0.9rem }
.mode { display: grid; gap: 0.9rem; padding-top: 0.9rem }
.report { min-height: 2lh; margin: 0; color: var(--mist) }

.figures { display: flex; gap: 2.5rem; margin: 0; padding-top: 1rem; border-top: 1px solid var(--hairline) }
.figures dt { color: var(--mist); font-size: 0.85rem }
.figures dd { margin: 0; font-family: var(--font-heading); font-size: 1.8rem; line-height: 1.2 }
.keepsakes { display: grid; grid-auto-flow: column; grid-auto-columns: 1fr; gap: 0.5rem }
.keepsakes > :global(button) { height: 2.6rem }

@media (max-height: 30rem) {
  main { --panel-width: 20.5rem; padding-block: 0.5rem }
  h1 { font-size: 1.3rem }
  header p { display: none }
  .panel { margin-top: 0 }
}

/* The panel goes under the table in an upright window, and wherever the smallest table wouldn't fit
   beside it. A media query can't read a variable, so these widths are added up by hand, in rem, from
   the same parts as the stage's --room:

                    --smallest-table   --panel-width   --gutter   margins   in all
     short window         11               20.5          1.5         4        37
     tall window          11               23            1.5         4        39.5

   The gutter is 4vw, which is about 1.5rem at these widths. */
@media (max-width: 52rem) and (orientation: portrait), (max-width: 37rem), (max-width: 39.5rem) and (height > 30rem) {
  main { grid-template: "title" auto "stage" auto "panel" 1fr / minmax(0, 34rem); padding: 0.75rem 1rem 1.5rem }
  h1 { font-size: 1.45rem }
  header p { font-size: 0.9rem }
  .chasing header p { display: none }
  .stage { --room: min(100%, 56dvh); position: relative; top: 0; justify-self: center; margin-top: 0.5rem }
  .panel { margin-top: 0 }
}

/* In a window that's narrower than a 360 px phone, this row's padding could make the page scroll
   sideways. controls.css does the same for its rows. */
@media (width < 22.5rem) {
  .keepsakes > :global(button) { padding-inline: 0 }
}
