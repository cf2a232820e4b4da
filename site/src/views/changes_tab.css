.overview { display: flex; flex-wrap: wrap; align-items: center; gap: .75rem; padding: .9rem 1rem }
.overview hgroup { flex: 1 1 18rem }
.overview h2 { font-size: 1.15rem }
.overview .notes { flex-basis: 100% }

.by-stick { display: grid; grid-template-columns: 14rem minmax(0, 1fr); gap: 1rem; align-items: start }
.lists { margin: 0; padding: 0 }

.sticks { display: grid; grid-template-columns: repeat(auto-fill, minmax(10rem, 1fr)); gap: .4rem; border: 0; box-shadow: none }
.sticks :global([role="tab"]) {
  display: grid;
  justify-content: start;
  justify-items: start;
  gap: .25rem;
  height: auto;
  margin: 0;
  padding: .6rem .75rem;
  border: 1px solid var(--border);
  border-radius: var(--radius);
  background: var(--panel);
  text-align: start;
  white-space: normal;
}
.sticks :global([aria-selected="true"]) { box-shadow: inset 0 0 0 2px var(--foreground) }

.how { margin-top: .75rem; font-size: .8rem; line-height: 1.8; overflow-wrap: anywhere }

@media (max-width: 48rem) {
  .by-stick { grid-template-columns: minmax(0, 1fr) }
}
