form { max-width: none }
.quick-fill select { width: auto; max-width: 7.5rem; text-overflow: ellipsis }
.fortnight { display: grid; grid-template-columns: repeat(7, minmax(0, 1fr)); gap: 0.4rem }
.fortnight label { padding: 0.5rem; border-radius: var(--radius); background: var(--adult-tint) }
.fortnight select { width: 100%; min-width: 0; text-overflow: ellipsis }

/* On a phone each week is a column. */
@media (max-width: 50rem) {
  .fortnight { grid-template: repeat(7, auto) / repeat(2, minmax(0, 1fr)); grid-auto-flow: column }
}
