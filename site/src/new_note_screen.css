textarea { min-height: 7rem }
.kinds { display: grid; grid-template-columns: repeat(auto-fit, minmax(5.75rem, 1fr)); gap: 0.4rem }
.kinds label { position: relative; display: flex; flex-direction: column; align-items: center; gap: 0.3rem; width: auto; padding: 0.6rem 0.25rem; border: 2px solid var(--border); border-radius: var(--radius); font-size: 0.85rem; cursor: pointer }
.kinds label:has(:checked) { border-color: var(--primary); font-weight: 600 }
.kinds label:has(:focus-visible) { outline: 2px solid var(--ring); outline-offset: 2px }
.parts { column-gap: 1.5rem }
