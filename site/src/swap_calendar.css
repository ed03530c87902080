.calendar { display: grid; grid-template-columns: repeat(7, minmax(0, 1fr)); gap: 0.4rem }
.calendar > small { padding-inline: 0.6rem }
.day { display: flex; flex-direction: column; align-items: stretch; justify-content: start; gap: 0; min-height: 5rem; padding: 0.45rem 0.6rem; border-radius: var(--radius); background: var(--adult-tint); text-align: start }
.day:hover, .day.today { box-shadow: inset 0 0 0 2px var(--adult) }
.day strong { overflow: hidden; text-overflow: ellipsis; white-space: nowrap }
.day .morning { overflow: hidden; white-space: normal; margin-block: 0.15rem; padding: 0.05rem 0.35rem; border-inline-start: 3px solid var(--adult); border-radius: 0.25rem; background: var(--card) }
.morning :global(svg) { display: inline; margin-inline-end: 0.25rem; vertical-align: -0.15em }
.who-has { margin: 0 }
.mark { display: flex; align-items: center; gap: 0.25rem }

@media (max-width: 50rem) {
  .calendar { gap: 0.15rem; font-size: 0.72rem }
  .calendar small { font-size: 0.68rem; white-space: nowrap }
  .day { min-height: 4rem; padding: 0.3rem 0.25rem; border-radius: 0.4rem; font-size: inherit }
  .day strong { text-overflow: clip; word-spacing: 3rem }
  .day .morning { padding-inline: 0.1rem 0; border-inline-start-width: 2px; white-space: nowrap }
  .morning .name { display: block; word-spacing: 3rem }
}
