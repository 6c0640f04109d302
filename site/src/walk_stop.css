.stop { display: grid; grid-template-columns: auto minmax(0, 1fr) auto 20rem; gap: .5rem .75rem; align-items: center; padding: .6rem; border: 1px solid var(--border); border-radius: calc(var(--radius) + 4px); background: var(--card); break-inside: avoid; overflow-wrap: anywhere }
.stop.checked { border-color: transparent; background: var(--muted) }
.stake { display: grid; place-items: center; width: 3.75rem; height: 3rem; border-radius: var(--radius); background: var(--fill); color: var(--ink); font-size: 1.2rem; font-weight: 700; text-decoration: none }
.why small { display: block; color: var(--muted-foreground) }
.flag { font-size: .8rem }
.flagging { align-self: start }
.flagging button { min-height: 2.75rem; padding-inline: .6rem; color: var(--muted-foreground) }

/* These two are the same height, so that the list stays still when a plot is checked. */
.stages, .found { display: grid; gap: .35rem; align-items: center; min-height: 3rem }
.stages { grid-template-columns: repeat(3, 1fr) }
.stages button { height: 3rem; padding-inline: .5rem; white-space: nowrap }

/* The second range is where the map has just come in beside the list. */
@media (max-width: 40rem), (min-width: 60rem) and (max-width: 70rem) {
  .stop { grid-template-columns: auto minmax(0, 1fr) auto }
  .stages, .found { grid-column: 1 / -1 }
}

@media print { .flagging button { display: none } }
