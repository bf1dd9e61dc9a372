.changes { display: flex; flex-wrap: wrap; gap: 0.6em 2em; margin: 0 }
.changes div { padding-left: 0.6em; border-left: 4px solid var(--bus-yellow) }
dt, dd { margin: 0; color: inherit }

.notice {
  display: flex; flex-wrap: wrap; margin-top: 0.9em; border: 1.5px solid; break-inside: avoid;
}
.notice b {
  display: flex; flex: 1 0 7.5em; align-items: center; gap: 0.4em; padding: 0.5em 0.75em;
  background: var(--desk);
}
.notice p { flex: 99 1 20em; margin: 0; padding: 0.45em 0.75em }
.is-warning b { background: var(--bus-yellow) }
button { font: inherit; text-decoration: underline }

@media print {
  button { display: none }
}
