.comparison { display: grid; grid-template-columns: minmax(0, 1fr); gap: 2rem; align-items: start; overflow-wrap: anywhere }
.findings { display: block }
.findings dt { color: var(--muted-foreground); font-size: .8rem; font-weight: 400 }
.findings dd { margin: .15rem 0 0; font-weight: 500 }
.findings dd + dt { margin-top: 1rem }

@media screen and (min-width: 60rem) {
  .comparison { grid-template-columns: minmax(0, 1fr) 20rem }
  aside { position: sticky; top: 5rem; order: 1; max-height: calc(100dvh - 6rem); overflow-y: auto }
}
