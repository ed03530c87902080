@import "stet/look";

@palette { color: #2f6b5a; gray: warm }

:root { --radius: 0.7rem }

.short { max-width: 34rem }

/* Signing in */
.porch { max-width: 28rem; padding-top: 10vh }
.wordmark { display: grid; justify-items: center; gap: 0.5rem; color: var(--primary-text); font-size: 1.25rem; font-weight: 650 }
.wordmark svg { width: 3rem; height: 3rem }
.sign-in { width: 100%; max-width: 24rem; margin-inline: auto }
.signed-out { visibility: hidden }
.sign-in-again { width: 26rem; border: 0; background: none; box-shadow: none }
.sign-in-again[open] { display: grid; gap: 1rem }
.sign-in-again > .row { order: -1 }
.sign-in-again::backdrop { background: var(--background) }
