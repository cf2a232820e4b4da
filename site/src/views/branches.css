.branches { height: clamp(20rem, 52vh, 40rem); padding: .4rem }

/* The selected row is outlined, since a tint would pass for a stick's color. */
.branches :global([aria-selected="true"]) { background: none; box-shadow: inset 0 0 0 2px var(--foreground) }

.branch { flex: 1; min-width: 0; display: flex; align-items: center; gap: .45rem; padding: .1rem .5rem; border-inline-start: 4px solid transparent; border-radius: .3rem }
.together { border-color: var(--stick); background: color-mix(in srgb, var(--stick) 20%, transparent) }

.name { overflow: hidden; text-overflow: ellipsis; white-space: nowrap }
.skipped { color: var(--muted-foreground) }
.skipped .name { text-decoration: line-through }

.mark { display: inline-flex; align-items: center; gap: .15rem; font-size: .7rem; color: var(--muted-foreground) }
.places { display: flex; gap: .2rem; margin-inline-start: auto }
.size { flex: none; width: 4.2rem; text-align: end; font-size: .8rem; font-variant-numeric: tabular-nums }

/* Where the sticks' names wouldn't fit, their colors stand for them. */
.places:has(> :nth-child(6)) .place { width: .7rem; height: .7rem; padding: 0; font-size: 0 }
@media (max-width: 66rem) {
  .place { width: .7rem; height: .7rem; padding: 0; font-size: 0 }
}
@media (max-width: 30rem) {
  .mark { width: 1.1em; overflow: hidden; flex: none }
}
