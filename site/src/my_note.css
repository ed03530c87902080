.waiting { border-inline-start: 5px solid var(--unacknowledged) }
.heading { display: flex; align-items: center; gap: 0.75rem }
.heading > div { flex: 1 }
.done { display: inline-flex; align-items: center; gap: 0.4rem; font-weight: 550 }
