.party {
  container-type: inline-size; outline: none; margin-bottom: 1rem; padding: 1rem clamp(0.75rem, 2vw, 1.25rem);
  border: 1px solid var(--rule); border-radius: var(--radius); background: var(--paper);
}

header {
  display: flex; flex-wrap: wrap; align-items: baseline; gap: 0.25rem 0.75rem;
  margin-bottom: 0.9rem;
}
h3 { margin: 0; font-size: 1.5rem }
.outcome { margin-left: auto; font-size: 0.85rem }
.alert { margin: 0 0 1rem }
