.tags {
  display: grid; grid-template-columns: repeat(auto-fill, minmax(min(20em, 100%), 1fr)); gap: 1em;
  margin-top: 1.1em;
}

.cooler-tag {
  display: grid; grid-template: auto 1fr / auto 1fr; gap: 0.5em 1em; align-items: center;
  padding: 0.7em; border: 1.5px dashed; break-inside: avoid;
}

p { margin: 0 }
.bus {
  grid-column: 1 / -1; display: flex; align-items: center; gap: 0.4em; padding: 0.25em 0.5em;
  background: var(--bus-yellow); font: 700 1.3em/1.2 var(--font-heading); overflow-wrap: anywhere;
}

.room { font: 700 4em/1 var(--font-heading) }
.named { color: var(--allergy) }
