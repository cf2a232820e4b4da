.listing { width: min(52rem, 100vw - 1.5rem); max-width: none }
.listing :global(.drop-zone:not(.dropping)) { border-color: transparent }
.stack { --code-min-height: 11rem; --code-max-height: 11rem; padding: 0 }

.commands { --code-min-height: 0; display: flex; flex-wrap: wrap; gap: .6rem }
.commands > :global(*) { flex: 1 1 20rem; min-width: 0; margin: 0 }

.problems { display: block; margin: 0; list-style: none }
