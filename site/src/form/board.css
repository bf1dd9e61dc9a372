aside {
  padding: 1rem 1.25rem; border: 1px solid var(--rule); border-radius: var(--radius);
  background: var(--paper);
}

h2 { margin: 0 0 0.6rem }

.board { display: block; width: 100%; max-width: 28rem; margin: 0.25rem auto 0 }
g { transition: translate 0.6s cubic-bezier(0.3, 0, 0.2, 1) }
line { stroke: var(--rule) }
text { fill: var(--ink); font-size: 12.5px; font-weight: 600 }
.note { text-anchor: end }
.children text { fill: var(--muted-foreground); font-size: 11px }

rect { transform-box: fill-box; transform-origin: center }
[data-mark="hot"] { fill: var(--hot) }
[data-mark="sack"] { fill: var(--sack) }
[data-mark="allergy"] { fill: var(--allergy); rotate: 45deg }
[data-mark="no_meal"] { fill: none; stroke: var(--no-meal); scale: 0.85 }

.legend { margin: 0.75rem 0 0; color: var(--muted-foreground); font-size: 0.8rem }
.legend b { color: var(--allergy) }

@media (prefers-reduced-motion: reduce) {
  g { transition: none }
}
