.choices { display: grid; grid-template-columns: repeat(auto-fit, minmax(min(16rem, 100%), 1fr)); gap: 1.25rem; padding: 0; list-style: none }
.choices li { display: grid; grid-template-rows: 1fr auto auto; gap: .6rem; justify-items: start; padding-left: .9rem; border-left: 4px solid var(--fill) }
.agreeing { display: grid; gap: .5rem; align-content: start }
