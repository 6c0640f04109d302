form { grid-template-columns: minmax(0, 1fr); max-width: none }
textarea { min-height: 8rem }
.plan { display: grid; grid-auto-columns: 6rem; gap: 4px; padding: 0; overflow-x: auto; list-style: none }
.plan li { padding: .35rem .5rem; border-radius: 6px; background: var(--not-yet); color: var(--ink); font-size: .8rem; overflow-wrap: anywhere }
.plan b { display: block }
