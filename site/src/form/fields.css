.choice {
  position: relative; display: flex; flex-direction: column; align-items: start; gap: 0.15rem; margin: 0;
  padding: 0.6rem 0.7rem; border: 1px solid var(--input); border-radius: var(--radius);
  line-height: 1.25; cursor: pointer; transition: background 0.15s;
}

/* The radio button covers its tile, unseen, so that it keeps its clicks and its arrow keys. */
.choice input {
  position: absolute; inset: 0; width: 100%; height: 100%; margin: 0; opacity: 0; cursor: inherit;
}
.choice b { display: flex; align-items: center; gap: 0.4rem; font-size: 0.95rem; font-weight: 600 }
.choice small { font-size: 0.82rem }
.choice:hover { background: color-mix(in srgb, var(--highlight) 35%, transparent) }
.choice:has(:focus-visible) { outline: 2px solid var(--ring); outline-offset: 2px }
.choice:has(:disabled) {
  border-style: dashed; background: none; color: var(--muted-foreground); cursor: not-allowed;
}

.choice:has(:checked), [aria-pressed="true"] {
  border-color: var(--ink); background: var(--highlight); color: var(--ink);
  box-shadow: inset 0 0 0 1px var(--ink);
}

.time-field { display: flex; flex-wrap: wrap; align-items: center; gap: 0.5rem }
.time-field input { width: 9.5rem; margin-right: 0.25rem; font-weight: 600 }
.time-field button { border-radius: 2rem }

@container (max-width: 21rem) {
  .choice { flex-flow: row wrap; justify-content: space-between; align-items: center }
}

@media (forced-colors: active) {
  .choice:has(:checked) { border: 3px solid Highlight }
}
