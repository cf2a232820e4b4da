@import "stet/look";

@palette { color: #0f6b6b; gray: warm }

:root {
  --font-heading: "Iowan Old Style", "Palatino Linotype", Georgia, "Liberation Serif", serif;
  --radius: .6rem;
  --paper: light-dark(#f8f3e9, #191715);
  --panel: light-dark(#fffdf9, #23201d);
  /* The sticks' colors are the same in light and dark, and so is the ink that's used on them. */
  --ink: #23201c;
}

.color-0 { --stick: #56c2b8 }
.color-1 { --stick: #f78f73 }
.color-2 { --stick: #f3c64e }
.color-3 { --stick: #97aef5 }
.color-4 { --stick: #a9d069 }
.color-5 { --stick: #f2a0c8 }
.color-6 { --stick: #8bd3f0 }
.color-7 { --stick: #d1a77c }
.color-8 { --stick: #c5a0ec }
.color-9 { --stick: #aab8ae }

/* What's left out is gray and hatched. */
.color--1 { --stick: #cfc9c0; --pattern: repeating-linear-gradient(135deg, #fff8 0 3px, #fff0 3px 7px) }

html, body { background: var(--paper) }

.page { max-width: 84rem; margin-inline: auto; padding: 1.25rem clamp(.75rem, 3vw, 2rem) 2rem }
.page > main { display: grid; grid-template-columns: minmax(0, 1fr); gap: 1.1rem }

.masthead { display: flex; flex-wrap: wrap; justify-content: space-between; align-items: center; gap: .75rem; margin-bottom: 1.1rem }
.masthead h1 { font-size: clamp(1.5rem, 3vw, 2rem); line-height: 1.1 }

.panel { border: 1px solid var(--border); border-radius: var(--radius); background: var(--panel) }

.beside { display: grid; grid-template-columns: minmax(0, 1fr) 21rem; gap: 1rem }
@media (max-width: 48rem) {
  .beside { grid-template-columns: minmax(0, 1fr) }
}

/* At the bottom, a toast could cover a tall dialog's buttons. */
dialog .toasts { --toasts-inset: 1rem 1rem auto auto }

/* A stick's name, in its color. */
.place {
  max-width: 9rem;
  padding: .05rem .5rem;
  overflow: hidden;
  border-radius: 1rem;
  color: var(--ink);
  background: var(--pattern, none), var(--stick);
  font-size: .72rem;
  font-weight: 400;
  text-overflow: ellipsis;
  white-space: nowrap;
}

.tab-bar { display: flex; flex-wrap: wrap-reverse; justify-content: space-between; align-items: center; gap: .25rem 1rem; margin-bottom: 1rem; box-shadow: inset 0 -1px var(--border) }
.verdict { margin: 0; font-size: .85rem; color: var(--muted-foreground) }

.sheet { --row-background: var(--panel); padding: 1rem 1.25rem }
.sheet .badge { margin: 0 }
.wraps { white-space: normal; overflow-wrap: anywhere }

/* On a phone a row is a card, in which long cells get a line each. */
.wraps { grid-column: 1 / -1 }
