.toolbar, .manual-page { max-width: 62rem; margin-inline: auto }
.toolbar { display: flex; flex-wrap: wrap; align-items: end; gap: 0.75rem; margin-bottom: 1rem }
.toolbar .primary { margin-left: auto }

.manual-page {
  padding: clamp(1rem, 4vw, 3rem); background: var(--paper); color: var(--ink);
  font: 1.05rem/1.4 var(--font-manual); print-color-adjust: exact; overflow-wrap: break-word;
  box-shadow: 0 0 0 1px #0002, 0 0.5rem 2rem #3a2a1026;
}

.running-head p {
  display: flex; justify-content: space-between; margin: 0; padding-bottom: 0.4rem;
  border-bottom: 6px solid;
}
.running-head b { padding: 0 0.6em; background: var(--bus-yellow); outline: 1.5px solid }
.on-paper { display: none }

header {
  display: grid; grid-template-columns: 1fr 20rem; gap: 1rem 2rem; align-items: center;
  margin: 1.25rem 0;
}

@media screen and (max-width: 46rem) {
  header { grid-template-columns: 1fr }
}

@media print {
  .toolbar { display: none }
  .on-paper { display: block }
  .manual-page {
    max-width: none; padding: 0; background: none; box-shadow: none; font-size: 10.5pt;
  }

  /* Chromium repeats a table's heading on each page. */
  .manual-page { display: table; table-layout: fixed; width: 100% }
  .running-head { display: table-header-group; break-inside: avoid }
  .running-head p { margin-block: 2px 0.5rem }
}
