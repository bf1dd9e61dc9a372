.totals {
  display: flex; justify-content: space-between; align-items: baseline; gap: 0.5rem;
  width: 100%; max-width: 28rem; margin: 0 auto; font: 1.25rem var(--font-sans);
}

span { font-size: 0.85rem; text-align: center }
b { display: block; font: 700 2.3rem/1 var(--font-heading) }
.hot { color: var(--hot) }
.sack { color: var(--sack) }
.no-meal { color: var(--no-meal) }
