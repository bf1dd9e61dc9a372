.sittings { display: grid; gap: 0.9rem }
.sitting { display: grid; grid-template-columns: repeat(2, 1fr); gap: 0.4rem 0.9rem }
.sitting h3 { grid-column: 1 / -1; margin: 0 }

.grade {
  display: grid; grid-template: auto 1fr / 1fr 1fr; overflow: hidden;
  border: 1px solid var(--rule); border-radius: var(--radius); background: var(--paper);
}

label { margin: 0; cursor: pointer; transition: background 0.15s }
input { align-self: center; margin: 0 }
label:hover { background: color-mix(in srgb, var(--highlight) 35%, transparent) }

.whole-grade {
  grid-column: 1 / -1; display: flex; align-items: center; gap: 0.5rem;
  padding: 0.45rem 0.75rem; border-bottom: 1px solid var(--rule); font-weight: 600;
}

.tile {
  display: grid; grid-template-columns: auto auto 1fr; align-content: start; align-items: center;
  gap: 0 0.5rem; padding: 0.55rem 0.75rem; font-weight: 400; line-height: 1.3;
}

.tile + .tile { border-left: 1px solid var(--rule) }
.tile:has(:checked) { background: var(--highlight) }
.tile strong { grid-column: 2; font: 700 1.4rem/1.2 var(--font-heading) }
.tile span, .tile small { grid-column: 1 / -1 }
.tile .size { grid-column: 3; font-size: 0.8rem; text-align: right }
.tile .allergies { display: flex; align-items: center; gap: 0.25rem; color: var(--allergy) }
.allergies :global(svg) { width: 0.8em; height: 0.8em; fill: currentColor }

@media (max-width: 38rem) {
  .sitting { grid-template-columns: 1fr }
}
