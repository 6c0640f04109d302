@import "stet/look";

@palette { color: #3f6b2a; gray: warm }

:root {
  --font-heading: "Iowan Old Style", "Palatino Linotype", Palatino, Georgia, serif;
}

.hint { display: block; margin-top: .25rem; color: var(--muted-foreground) }
.short-form { max-width: 34rem }
.trial-cards { display: grid; gap: 1rem; grid-template-columns: repeat(auto-fill, minmax(min(22rem, 100%), 1fr)); padding: 0; list-style: none }

/* Signing in */
.porch { max-width: 28rem; padding-top: 10vh }
.porch > .brand { display: flex; gap: .5rem; align-items: center; justify-content: center; font: 600 1.75rem var(--font-heading); text-decoration: none }
.sign-in { width: 100%; max-width: 24rem; margin-inline: auto }
.signed-out { visibility: hidden }
.sign-in-again { width: 26rem; border: 0; background: none; box-shadow: none }
.sign-in-again[open] { display: grid; gap: 1rem }
.sign-in-again > .row { order: -1 }
.sign-in-again::backdrop { background: var(--background) }
fieldset[name=code] { display: contents }
