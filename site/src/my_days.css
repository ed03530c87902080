.my-days { display: grid; gap: 0.25rem }
.my-days > small { margin-top: 0.35rem; color: var(--muted-foreground) }
.days { display: grid; grid-template-columns: repeat(14, minmax(0, 1fr)); gap: 3px; margin: 0; padding: 0; list-style: none }
.dates span { display: grid; justify-items: center; font-weight: 600 }
.dates small { font-weight: 400; color: var(--muted-foreground) }
.dates span:first-child { border-radius: 0.45rem; background: var(--muted) }
.days li { position: relative; display: grid; grid-template-columns: minmax(0, 1fr); align-content: start; justify-items: center; gap: 3px; margin: 0 }
.halves { width: 100%; height: 1.7rem; border-radius: 0.45rem; background: linear-gradient(to right, var(--morning, var(--muted)) 50%, var(--afternoon, var(--muted)) 50%) }
.days li.morning { --morning: var(--primary) }
.days li.afternoon { --afternoon: var(--primary) }
.count { min-width: 1.1rem; border-radius: 1rem; background: var(--unacknowledged); color: #3b2a00; font-size: 0.75rem; font-weight: 700; line-height: 1.1rem; text-align: center }

@media (max-width: 40rem) {
  .my-days { padding: 0.75rem }
  .dates span { font-size: 0.8rem }
  .dates small { font-size: 0.68rem }
}
