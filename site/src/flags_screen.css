.stack :global(td.reason) { white-space: normal; overflow-wrap: anywhere }
.lost-plots { margin-top: 1.5rem }
