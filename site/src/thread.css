.messages { display: grid; gap: 0.5rem; padding: 0; list-style: none }
.messages li { justify-self: start; max-width: 85%; margin: 0; padding: 0.5rem 0.85rem; border-radius: 1rem; border-end-start-radius: 0.25rem; background: var(--muted) }
.messages li.ours { justify-self: end; border-radius: 1rem; border-end-end-radius: 0.25rem; background: color-mix(in srgb, var(--primary) 13%, var(--card)) }
form { max-width: none; gap: 0.5rem }
textarea { width: 100%; min-height: 3.5rem }
.send { display: flex; align-items: center; justify-content: space-between; gap: 1rem }
.send button { flex: none }
