figure { margin: 0 0 .9rem }
figcaption { margin-top: .3rem; font-size: .78rem; color: var(--muted-foreground) }

.map { position: relative; overflow: hidden }

.tile {
  position: absolute;
  height: 1.75rem;
  min-width: 0;
  min-height: 0;
  padding: 0;
  overflow: hidden;
  border: 0;
  border-radius: 2px;
  container-type: inline-size;
  color: var(--ink);
  cursor: pointer;
}
.tile:hover { filter: brightness(1.08) }
.selected { outline: 2px solid var(--foreground); outline-offset: -2px }

.paint { position: absolute; inset: 0 1px 2px 0; display: flex }
.selected .paint { inset: 2px }
.paint span { background: var(--pattern, none), var(--stick) }

/* A branch that's in several places has a stripe along its foot, in their proportions. */
.mixed { color: var(--foreground); background: light-dark(#e9e1d2, #37322d); box-shadow: inset -1px -2px var(--paper) }
.mixed .paint { top: auto; height: 4px }

.words { position: relative; display: block; padding-inline: .45rem; overflow: hidden; font-size: .76rem; text-align: start; text-overflow: ellipsis; white-space: nowrap }
@container (max-width: 2.6rem) {
  .words { display: none }
}
