@import "stet/look";

@palette { color: #b8431f; gray: warm; buttons: ink }

:root {
  --radius: 4px;
  --font-size: 16px;
  --font-heading: "Avenir Next Condensed", "Roboto Condensed", "Arial Narrow", "Liberation Sans Narrow",
    Bahnschrift, sans-serif-condensed, sans-serif;
  --font-manual: Charter, "Sitka Text", Cambria, Georgia, "Liberation Serif", serif;

  --desk: light-dark(#f2ecdf, #191714);
  --paper: light-dark(#fffdf7, #24211d);
  --ink: light-dark(#26211b, #f1ebdf);
  --rule: light-dark(#d5cbb7, #48423a);
  --highlight: light-dark(#ffe9a3, #4d3f14);
  --bus-yellow: #f7c531;

  /* Each kind of meal has one color everywhere. Kitchens already use purple for allergies. */
  --hot: light-dark(#c2441c, #f58a60);
  --sack: light-dark(#0f6c86, #62c3de);
  --allergy: light-dark(#7a2fb3, #cfa0f5);
  --no-meal: light-dark(#756c5e, #a59c8d);
}

html, body { background: var(--desk); color: var(--ink) }
h1, h2, h3, h4 { font-family: var(--font-heading); font-weight: 700; letter-spacing: 0 }

.page { max-width: 76rem; margin: 0 auto; padding: 1.5rem clamp(0.75rem, 3vw, 2rem) 4rem }

.step-heading { margin: 0; font-size: 1.9rem; line-height: 1.1; outline: none }
.lead { max-width: 42rem; margin: 0.4rem 0 1.25rem; color: var(--muted-foreground) }
.caps {
  font: 700 0.9rem/1.2 var(--font-heading); letter-spacing: 0.06em; text-transform: uppercase;
}

.with-board { display: grid; grid-template-columns: minmax(0, 1fr); gap: 2rem; align-items: start }

@media (min-width: 62rem) {
  .with-board { grid-template-columns: minmax(0, 1fr) 23.5rem }
  .with-board > aside {
    position: sticky; top: 1rem; max-height: calc(100dvh - 2rem); overflow-y: auto;
  }
}

.steps { margin-bottom: 1.25rem; counter-reset: step }
.steps [role="tab"] { gap: 0.45rem; font: 700 1.15rem var(--font-heading); counter-increment: step }
.steps [role="tab"]::before {
  content: counter(step) / ""; display: grid; place-content: center; width: 1.5rem; height: 1.5rem;
  border: 1.5px solid; border-radius: 50%; font-size: 0.95rem;
}

.steps [aria-selected="true"]::before {
  border-color: var(--ink); background: var(--ink); color: var(--paper);
}
[role="tabpanel"] { margin: 0; padding: 0 }

@media (max-width: 30rem) {
  .steps { flex-wrap: wrap; justify-content: space-between; gap: 0.25rem }
  .steps [role="tab"] { gap: 0.3rem; font-size: 1rem }
}

.step-footer {
  display: flex; flex-wrap: wrap; justify-content: end; align-items: center; gap: 0.4rem 1rem;
  margin-top: 0.9rem; padding: 0.7rem 0; border-top: 1px solid var(--rule); background: var(--desk);
}

.step-footer p { flex: 1 1 14rem; margin: 0; color: var(--muted-foreground); font-size: 0.9rem }
.step-footer button { flex: none }

/* The way on stays in sight if the window has room for it. A control that gets the focus scrolls
   clear of the bar at its tallest, which is with twelve classes on the narrowest phone. */
@media (min-height: 32rem) {
  html { scroll-padding-bottom: 12rem }
  .step-footer { position: sticky; bottom: 0 }
}

.empty { border: 1px solid var(--rule); border-radius: var(--radius); background: var(--paper) }

@media print {
  html, body { background: white }
  .page { padding: 0 }
  .steps, .step-footer { display: none }
}
