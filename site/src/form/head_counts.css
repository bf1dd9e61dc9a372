details { margin: 0 0 0.5rem; padding: 0; border: 0; border-block: 1px solid var(--rule) }
summary { padding: 0.6rem 0; font-weight: 400; cursor: pointer }

.rooms {
  display: grid; grid-template-columns: repeat(auto-fill, minmax(min(16rem, 100%), 1fr));
  gap: 1rem 2.5rem; padding-bottom: 1rem;
}
.room { display: grid; align-content: start; gap: 0.4rem }
h4, p { margin: 0 }
p { color: var(--muted-foreground); font-size: 0.9rem }
label { display: flex; justify-content: space-between; align-items: center; gap: 0.5rem; margin: 0 }
select { flex: none; width: 9.5rem }
label:has(.host) { flex-direction: column; align-items: stretch; gap: 0.25rem }
.host { width: 100% }
details + details { margin-top: -0.5rem; border-top: 0 }
.pupil { color: var(--allergy) }
.problem { margin-bottom: 0.5rem; color: var(--destructive); font-weight: 600 }
