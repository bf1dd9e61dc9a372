.roll { border: 0; border-radius: 0; background: none; break-inside: avoid; --row-background: transparent }
.roll :global(table) { font-size: 1em }
.roll :global(th) { background: none; color: inherit; font: 700 0.9em var(--font-heading); text-transform: uppercase }
.roll :global(tbody tr:last-child) { font-weight: 700; --row-background: #f2ecdf }

@media print, (min-width: 46rem) {
  .roll :global(td) { height: auto; padding-block: 0.25em }
}
