.card { grid-template-columns: minmax(0, 1fr) }
.field { display: grid; grid-auto-columns: minmax(2.1rem, 4.5rem); grid-auto-rows: 2.75rem; gap: 4px; overflow: auto }
.field a { display: grid; place-items: center; border-radius: 6px; background: var(--fill); color: var(--ink); font-size: .75rem; text-decoration: none; outline-offset: -2px; print-color-adjust: exact }
.field a.is-lost { text-decoration: line-through }
.field a.ringed { box-shadow: inset 0 0 0 2.5px var(--foreground); font-weight: 700 }
.legend { display: flex; flex-wrap: wrap; gap: .35rem 1rem; padding: 0; font-size: .8rem; list-style: none }
.legend li { display: flex; gap: .3rem }
.strip { display: flex; gap: 2px; height: .75rem; overflow: hidden; border-radius: .375rem }
.strip span { background: var(--fill) }
@media screen { .field { max-height: 65vh } }
