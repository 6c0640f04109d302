.trial-cards { display: grid; gap: 1rem; grid-template-columns: repeat(auto-fill, minmax(min(22rem, 100%), 1fr)); padding: 0; list-style: none }
.card { position: relative; align-content: start; overflow-wrap: anywhere }
.card:hover { border-color: var(--primary) }
.today { display: flex; gap: .5rem; align-items: center }
h2 a { color: inherit; text-decoration: none }

/* The name's link covers its whole card. */
h2 a::after { content: ""; position: absolute; inset: 0 }
