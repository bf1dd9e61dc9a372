p { margin: 0; color: var(--muted-foreground); font-size: 0.9rem }
.problem { margin-bottom: 0.5rem; color: var(--destructive); font-weight: 600 }

label { display: flex; flex-direction: column; align-items: stretch; gap: 0.25rem; margin: 0 }
.host { width: 100% }
