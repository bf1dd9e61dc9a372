.chapter { margin-top: 2rem }
.chapter > header {
  display: flex; flex-wrap: wrap; justify-content: space-between; align-items: end; gap: 0.25rem 1rem;
  border-bottom: 3px solid; break-after: avoid;
}

h3 { margin: 0; font-size: 1.6em; line-height: 1.35; text-transform: uppercase }
h3 span {
  display: inline-block; width: 1.4em; margin-right: 0.2em; background: var(--ink);
  color: var(--paper); text-align: center;
}
.summary { margin: 0 0 0.2rem; font-style: italic }

.job {
  display: grid; grid-template-columns: 1.15fr 1fr; gap: 0.75rem 2rem; align-items: start;
  padding: 1.1em 0; break-inside: avoid;
}
.job + .job { border-top: 1px solid var(--rule) }
h4 { margin: 0; font-size: 1.3em }
.job :global(p) { margin: 0.2em 0 0.5em; overflow-wrap: anywhere }
.job :global(ul) { margin: 0; padding: 0; list-style: none }
.job :global(li) { position: relative; margin: 0.35em 0 0; padding-left: 1.5em }

/* Each instruction has a box to check off in pencil. */
.job :global(li::before) {
  content: ""; position: absolute; top: 0.3em; left: 0; width: 0.85em; height: 0.85em;
  border: 1.5px solid;
}
.allergy { color: var(--allergy) }

figure { margin: 0; padding: 0.8em; border: 1px solid }
figcaption { margin-top: 0.6em; color: inherit; font-size: 0.85em }

@media screen and (max-width: 46rem) {
  .job { grid-template-columns: 1fr }
}
