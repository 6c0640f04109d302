.line { display: grid; grid-template-columns: 12rem minmax(0, 1fr) 6rem; column-gap: .75rem; padding-inline: .6rem; border-bottom: 1px solid var(--border); print-color-adjust: exact }
.line.axis { position: sticky; top: var(--look-bars); z-index: 1; padding-top: .25rem; background: var(--background) }
.line.chosen { background: var(--card); box-shadow: inset 3px 0 var(--primary) }
.line button { display: grid; gap: 0; align-content: center; justify-content: start; text-align: start; white-space: normal }
.line button:hover b { text-decoration: underline }
.line small, .verdict { color: var(--muted-foreground); font-size: .78rem }
.verdict { place-self: center end }

@media (max-width: 40rem) {
  .line { grid-template-columns: 6.25rem minmax(0, 1fr); column-gap: .25rem }
  .line.axis { top: 0 }
  .line button { padding-top: .4rem }
  .bars { grid-row: span 2 }
  .verdict { place-self: start; padding-block: .15rem .4rem }
  .axis :global(.dates span:nth-child(even)) { display: none }
}
