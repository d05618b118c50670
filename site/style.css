@import "stet/look";

@palette { color: #7fd0ff }

:root {
  --radius: 12px;
  --font-size: 0.9375rem;
  --font-heading: "Iowan Old Style", "Palatino Linotype", Palatino, Georgia, serif;
  --night: #07122b;
  --frost: #dff4ff;
  --mist: #a3bbdb;
  --ice: #8fd8ff;
  --gold: #ffd98a;
  --coral: #ff8f9c;
  --pane: rgb(160 205 255 / 0.07);
  --hairline: rgb(160 205 255 / 0.2);
}

/* The look's dark surfaces are gray, which would look like mud on this sky. */
@media screen {
  body {
    --card: #12264f;
    --popover: #12264f;
    --secondary: #213d73;
    --muted: #1a3261;
    --accent: #2b4c8b;
    --muted-foreground: #a3bbdb;
    --border: #2c487c;
  }
}

body {
  min-height: 100dvh;
  isolation: isolate;
  color: var(--frost);
  background:
    radial-gradient(60rem 40rem at 105% 110%, rgb(38 150 160 / 0.22), transparent 70%),
    radial-gradient(75rem 55rem at 36% 45%, #16346b, transparent 75%),
    var(--night);
}

/* While the cutting pattern is open, it's all that's printed. */
@media print {
  /* With Background graphics on, the margins would otherwise be as dark as the page's theme. */
  @page { background: white }

  html, body { min-height: 0; background: white }
  .has-pattern :not(:modal, :modal *, :has(:modal)) { display: none }
  main.has-pattern, .has-pattern :has(:modal) { display: contents }
}
