.guardians { display: grid; grid-template-columns: repeat(auto-fill, minmax(15rem, 1fr)); gap: 0.75rem; padding: 0; list-style: none }
.guardians > li { display: flex; align-items: start; gap: 0.5rem; padding: 0.75rem 0.5rem 0.75rem 1rem; border-radius: var(--radius); border-inline-start: 5px solid var(--adult); background: var(--adult-tint) }
.guardians > li > div { flex: 1; display: grid; justify-items: start; gap: 0.15rem; overflow-wrap: anywhere }
