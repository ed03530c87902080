.list > li { flex-wrap: wrap; gap: 0.5rem 1rem }
.list > li > .what { flex: 1 1 16rem; min-width: 0 }
.what a { color: inherit; font-weight: 650; text-decoration-color: var(--border) }
.what p { overflow: hidden; text-overflow: ellipsis; white-space: nowrap; color: var(--muted-foreground) }
.list > li > .who { flex: 0 1 18rem }
.who strong { font-weight: 550 }
.list > li > .actions { flex: 0 1 14.5rem; justify-content: end }

@media (max-width: 50rem) {
  .list > li > :is(.who, .actions) { flex-basis: 100%; justify-content: start; padding-inline-start: calc(2.4em + 1rem) }
}

@media (max-width: 40rem) {
  .stats { display: block }
  .stats > div { display: flex; flex-direction: row; align-items: baseline; justify-content: space-between; gap: 1rem; padding-block: 0.15rem }
  .stats dd { margin: 0; font-size: 1.1rem; line-height: 1.5rem }
}
