.listing { width: min(52rem, 100vw - 1.5rem); max-width: none }
.listing :global(.drop-zone:not(.dropping)) { border-color: transparent }

/* Only the body scrolls, so the buttons under it are always in view. */
.listing[open], .frame { display: flex; flex-direction: column }
.frame { gap: 1rem; min-height: 0; padding: 0 }
.body { --code-min-height: 11rem; --code-max-height: 11rem; margin: -.25rem; padding: .25rem; overflow: hidden auto }
.body > :global(*) { flex: none }

.commands { --code-min-height: 0; display: flex; flex-wrap: wrap; gap: .6rem }
.commands > :global(*) { flex: 1 1 20rem; min-width: 0; margin: 0 }

.problems { display: block; margin: 0; list-style: none }
