header {
  display: flex; flex-wrap: wrap; justify-content: space-between; align-items: center;
  gap: 0.75rem 1.5rem; margin-bottom: 0.9rem;
}

.name { display: flex; align-items: center; gap: 0.9rem }
.name p { margin: 0.2rem 0 0; color: var(--muted-foreground) }
h1 { margin: 0; font-size: clamp(1.4rem, 5vw, 2.1rem); line-height: 1; text-transform: uppercase }
.logo {
  display: grid; flex: none; padding: 0.65rem; border-radius: 50%; background: var(--bus-yellow);
  color: #26211b;
}
.logo :global(svg) { width: 2rem; height: 2rem }

.settings { display: flex; flex-wrap: wrap; gap: 0.5rem }
.settings > * { width: auto }
.alert { flex-basis: 100%; margin: 0 }
.is-pending { visibility: hidden }

@media (max-width: 38rem) {
  .settings { flex: 1 0 100%; justify-content: space-between }
  .settings select { flex-basis: 100%; order: 1 }
}

@media print {
  header { display: none }
}
