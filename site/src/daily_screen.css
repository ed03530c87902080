.daily { display: grid; grid-template-columns: minmax(0, 1fr); gap: 1.75rem; width: 100%; max-width: 44rem; margin-inline: auto; --gap: 0.75rem }
.greeting { display: grid; gap: 0.35rem }
.greeting h1 { font-size: clamp(1.6rem, 5vw, 2.2rem) }
.greeting [role=status] { display: flex; align-items: center; gap: 0.5rem; color: var(--primary-text); font-weight: 600 }
.days { display: grid; grid-template-columns: repeat(14, minmax(0, 1fr)); gap: 0.5rem 0.3rem; padding: 0; list-style: none }
.days li { position: relative; display: grid; justify-items: center; margin: 0; padding: 0.4rem 0; border: 1px dashed var(--border); border-radius: var(--radius); color: var(--muted-foreground) }
.days li.mine { border-color: transparent; background: var(--primary); color: var(--primary-foreground) }
.days small { color: inherit }
.count { position: absolute; top: -0.5rem; inset-inline-end: -0.2rem; min-width: 1.2rem; border-radius: 1rem; background: #f6c453; color: #3b2a00; font-size: 0.75rem; font-weight: 700; line-height: 1.2rem; text-align: center }
.moved { display: flex; align-items: center; gap: 0.75rem; max-width: none; padding: 0.75rem 1rem; border: 1px dashed var(--border); border-radius: var(--radius); color: var(--muted-foreground) }
.divider { max-width: none; padding-top: 1rem; border-top: 1px solid var(--border); color: var(--muted-foreground) }

@media (max-width: 40rem) {
  .days { grid-template-columns: repeat(7, minmax(0, 1fr)) }
}
