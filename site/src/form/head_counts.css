p { margin: 0; color: var(--muted-foreground); font-size: 0.9rem }
.kept-meals { color: var(--allergy) }
