.roll { width: auto; margin: 0; background: none; break-inside: avoid }
.roll :global(table) { font-size: 1em }
.roll :global(:is(th, td)) { height: auto; padding: 0.25em 0.4em; white-space: normal }
.roll :global(th) {
  background: none; color: inherit; font: 700 0.9em var(--font-heading); text-transform: uppercase;
}
.roll :global(tbody tr:last-child) { font-weight: 700; --row-background: var(--desk) }

/* A phone has room for the numbers, and the chapters above say where each class eats. */
@media screen and (max-width: 38rem) {
  .roll { font-size: 0.85em }
  .roll :global(:is(th, td)) { padding-inline: 0.15em }
  .roll :global(tr > :nth-child(2)) { display: none }
}
