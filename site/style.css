@import "stet/look";

@palette { color: #2f6b5a; gray: warm }

:root { --radius: 0.7rem; --font-size: 0.9375rem; --unacknowledged: #f6c453 }

main > section { border-top: 1px solid var(--border) }
article.card :is(h2, h3, h4, p, ol) { margin: 0 }
.columns { column-gap: 2.5rem; align-items: start }

.short { max-width: 34rem }

/* What someone wrote keeps its line breaks. */
.words { white-space: pre-wrap; overflow-wrap: anywhere }
.note-text { font-size: 1.15rem }

/* Signing in */
.porch { width: 100%; max-width: 26rem; margin-inline: auto; padding: 10vh 1rem 2rem }
.wordmark { display: grid; justify-items: center; gap: 0.5rem; color: var(--primary-text); font-size: 1.25rem; font-weight: 650 }
.wordmark svg { width: 3rem; height: 3rem }
.sign-in { width: 100%; max-width: 24rem; margin-inline: auto }
.signed-out { visibility: hidden }
.sign-in-again { width: 26rem; border: 0; background: none; box-shadow: none }
.sign-in-again[open] { display: grid; gap: 1rem }
.sign-in-again > .row { order: -1 }
.sign-in-again::backdrop { background: var(--background) }

/* Each of a child's guardians has a color, and a day with nobody is red. */
.adult-0 { --adult: var(--destructive) }
.adult-1 { --adult: #2a9d8f }
.adult-2 { --adult: #7c6fd6 }
.adult-3 { --adult: #dba021 }
.adult-4 { --adult: #3b8fd9 }
.adult-5 { --adult: #7fa832 }
.adult-6 { --adult: #c964b4 }
[class*="adult-"] { --adult-tint: color-mix(in srgb, var(--adult) 15%, var(--card)) }
