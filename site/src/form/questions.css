.questions { margin: 0; padding: 0; list-style: none }

/* A line with a stop at each question shows the branch that the answers have taken. */
li { position: relative; margin: 0; padding: 0 0 1.2rem 1.5rem }
li::before, li:not(:last-child)::after { content: ""; position: absolute; background: var(--ink) }
li::before { top: 0.4rem; left: 0; width: 10px; height: 10px; border-radius: 50% }
li::after { top: 0.6rem; bottom: -0.6rem; left: 4px; width: 2px }

fieldset { display: block; min-width: 0; margin: 0; padding: 0; border: 0 }
legend { margin-bottom: 0.5rem; padding: 0; font-size: 1rem; font-weight: 600 }

.choices { display: grid; grid-template-columns: repeat(4, 1fr); gap: 0.5rem }
.destination { width: 100%; max-width: 20rem }
.problem, .remark { margin: 0.5rem 0 0; font-size: 0.9rem }
.problem { color: var(--destructive); font-weight: 600 }
.remark { color: var(--muted-foreground) }

@container (max-width: 42rem) {
  .choices { grid-template-columns: repeat(2, 1fr) }
}

@container (max-width: 21rem) {
  .choices { grid-template-columns: 1fr }
}

@media (prefers-reduced-motion: no-preference) {
  li + li { animation: unfold 0.25s ease-out }
}

@keyframes unfold {
  from { opacity: 0; translate: 0 -0.5rem }
}
