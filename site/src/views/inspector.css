.inspector { display: grid; grid-template-columns: minmax(0, 1fr); gap: .6rem; align-content: start; padding: 1rem }
h2 { font-size: 1.3rem; overflow-wrap: anywhere }
p { margin: 0; font-size: .85rem; overflow-wrap: anywhere }

.patterns { margin-inline-start: 1.5rem }
.patterns b { font-weight: 400; color: var(--foreground) }

.shares { display: grid; gap: .3rem; margin: .2rem 0 0; padding: .75rem 0 0; border-top: 1px solid var(--border); font-size: .8rem }
.shares:empty { display: none }
.shares li { display: flex; justify-content: space-between; align-items: center; margin: 0 }
