.stack :global(td.reason) { white-space: normal; overflow-wrap: anywhere }
