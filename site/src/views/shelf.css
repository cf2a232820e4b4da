.shelf { display: flex; flex-wrap: wrap; gap: .75rem 1.1rem; align-items: start }

.drive { flex: 1 1 14rem; max-width: 22rem; display: grid; grid-template-columns: 1.7rem minmax(0, 1fr) }

/* The metal plug, with its two square holes. */
.plug {
  --hole: linear-gradient(#5b5f66, #5b5f66) no-repeat;
  align-self: center;
  height: 2.9rem;
  border-radius: 3px 0 0 3px;
  background: var(--hole) 45% 28% / 7px 7px, var(--hole) 45% 72% / 7px 7px,
    linear-gradient(#e6e8eb, #c3c7cd 55%, #a4a9b1);
  box-shadow: inset 0 0 0 1px #0002;
}

.case {
  position: relative;
  display: grid;
  gap: .4rem;
  padding: .65rem 1.1rem .7rem .8rem;
  border-radius: .45rem 1.5rem 1.5rem .45rem;
  color: var(--ink);
  background: linear-gradient(#fff4, #fff0 45%), var(--stick);
  box-shadow: inset 0 -3px #0002, 0 2px 6px #0002;
  transition: box-shadow .15s;
}
.case:hover { box-shadow: inset 0 -3px #0002, 0 4px 12px #0004 }

header { display: flex; align-items: center; gap: .5rem }
h2 { margin: 0; font: 700 1rem var(--font-sans); overflow: hidden; text-overflow: ellipsis; white-space: nowrap }
small { color: inherit; font-size: .7rem; white-space: nowrap }

/* The pencil's button covers the whole case. */
header button { margin-inline-start: auto; color: inherit; width: auto }
header button::after { content: ""; position: absolute; inset: 0 }

.gauge { display: flex; height: .7rem; padding: 2px; border-radius: 1rem; background: #fff9 }
.gauge span { display: block; height: 100%; border-radius: inherit; background: var(--ink); transition: width .3s }
.gauge .theirs { background: repeating-linear-gradient(135deg, var(--ink) 0 1.5px, #fff0 1.5px 4px) }

.figures { display: flex; flex-wrap: wrap; justify-content: space-between; gap: 0 .5rem; margin: 0; font-size: .75rem }
.contents, .note { grid-column: 2; margin: .4rem 0 0; font-size: .78rem; line-height: 1.3; color: var(--muted-foreground); overflow-wrap: anywhere }
.note { color: inherit }
.drive .row { --gap: .4rem; grid-column: 2; margin-top: .45rem }

.away .plug { opacity: .4 }
.away .case { background: repeating-linear-gradient(135deg, #fff7 0 .5rem, #fff4 .5rem 1rem), var(--stick) }

.add { height: 5.4rem; flex-direction: column; border: 2px dashed light-dark(#0003, #fff3); border-radius: 1rem; background: none; box-shadow: none }

.add:only-child { flex: 1 }

@media (max-width: 40rem) {
  .drive { max-width: none; flex-basis: 100% }
  .add { height: auto; width: 100%; flex-direction: row }
}
