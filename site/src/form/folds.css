details { margin: 0 0 0.5rem; padding: 0; border: 0; border-block: 1px solid var(--rule) }
details + details { margin-top: -0.5rem; border-top: 0 }
summary { padding: 0.6rem 0; font-weight: 400; cursor: pointer }

.rooms {
  display: grid; grid-template-columns: repeat(auto-fill, minmax(min(16rem, 100%), 1fr));
  gap: 1rem 2.5rem; padding-bottom: 1rem;
}
.room { display: grid; align-content: start; gap: 0.4rem }
h4 { margin: 0 }
label { display: flex; justify-content: space-between; align-items: center; gap: 0.5rem; margin: 0 }
label :global(select) { flex: none; width: 9.5rem }
.pupil { color: var(--allergy) }
