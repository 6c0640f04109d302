@import "stet/look";

@palette { color: #3f6b2a; gray: warm }

:root {
  --font-heading: "Iowan Old Style", "Palatino Linotype", Palatino, Georgia, serif;

  /* A plot goes from leaf to bud to blossom. --ink is the text on the first two. */
  --not-yet: light-dark(#cfe5b8, #36502a);
  --close: light-dark(#f7d977, #6f5912);
  --blossom: light-dark(#b02f72, #e887b8);
  --faded: light-dark(#f3d0e2, #5d3048);
  --ink: light-dark(#23281c, #f4f2ea);
}

.is-unvisited { --fill: var(--muted) }
.is-not_yet { --fill: var(--not-yet) }
.is-close { --fill: var(--close) }
.is-flowering, .is-pinned { --fill: var(--blossom); --ink: light-dark(#fff, #2b0a1b) }
.is-too_wide { --fill: var(--faded) }
.is-disputed { --fill: repeating-linear-gradient(135deg, light-dark(#ffb48f, #8c3a14) 0 4px, light-dark(#fff0e6, #4a2210) 4px 8px) }
.is-lost { --fill: light-dark(#4b5563, #9aa4b2); --ink: light-dark(#fff, #14171c) }
.swatch { flex: none; width: .85rem; height: .85rem; border-radius: 4px; background: var(--fill); box-shadow: inset 0 0 0 1px #8884 }

/* A phone has a trial's links along its bottom edge. */
@media (max-width: 40rem) {
  .shell > main { padding-bottom: 6rem }
  .toasts { --toasts-inset: auto 1rem 4.5rem 1rem }
}

.with-aside { display: grid; gap: 2rem; grid-template-columns: minmax(0, 1fr); align-items: start }
@media (min-width: 60rem) { .with-aside { grid-template-columns: minmax(0, 3fr) minmax(0, 2fr) } }

.headline { font: 600 1.5rem var(--font-heading) }
.reports > li { align-items: center }
.reports > li:has(button) { flex-wrap: wrap; gap: .25rem .75rem }
.reports .report-text { flex: 1 1 9rem }
.report-buttons { flex: 0 1 auto; margin-inline-start: auto; --gap: .25rem }
.report-buttons:not(:has(button)) { display: none }
.report-text { overflow-wrap: anywhere }
.report-text small { display: block; white-space: normal; color: var(--muted-foreground) }
.hint { display: block; margin-top: .25rem; color: var(--muted-foreground) }
.short-field { max-width: 6rem }
.short-form { max-width: 34rem }

/* Signing in */
.porch { max-width: 28rem; padding-top: 10vh }
.sign-in .brand { display: flex; gap: .6rem; align-items: center; font: inherit; text-decoration: none }
.sign-in { width: 100%; max-width: 24rem; margin: 12vh auto 0; border-top: 4px solid var(--blossom) }
.sign-in-again .sign-in { margin-top: 0 }
.signed-out { visibility: hidden }
.sign-in-again { width: 26rem; border: 0; background: none; box-shadow: none }
.sign-in-again[open] { display: grid; gap: 1rem }
.sign-in-again > .row { order: -1 }
.sign-in-again::backdrop { background: var(--background) }
