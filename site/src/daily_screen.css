.daily { display: grid; grid-template-columns: minmax(0, 1fr); gap: 1.5rem; width: 100%; max-width: 44rem; margin-inline: auto; --gap: 0.75rem }
.greeting { display: grid; gap: 0.35rem }
.greeting > *, .divider { margin: 0 }
.greeting h1 { font-size: clamp(1.6rem, 5vw, 2.2rem) }
.greeting [role=status] { display: flex; align-items: center; gap: 0.5rem; color: var(--primary-text); font-weight: 600 }
.part { margin: 0 0 -0.35rem; color: var(--muted-foreground); font-size: 0.9rem }
.departure { display: flex; align-items: center; gap: 0.75rem; max-width: none; padding: 0.75rem 1rem; border: 1px dashed var(--border); border-radius: var(--radius); color: var(--muted-foreground) }
.divider { max-width: none; padding-top: 1rem; border-top: 1px solid var(--border); color: var(--muted-foreground) }
