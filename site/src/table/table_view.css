/* The mat is as large a square as the window has room for, and never under --least-mat. */
.table {
  --least-mat: 200px;
  --side: 21rem;
  display: grid;
  grid-template-columns: minmax(0, max(var(--least-mat), 100dvh - 5.75rem)) var(--side);
  grid-template-rows: auto 1fr;
  gap: 0.6rem 1.75rem;
  justify-content: center;
  align-items: start;
  min-height: 100dvh;
  padding: 0.75rem 1.25rem 1rem;
  overflow: clip;
}

header { grid-column: 1 / -1; display: flex; align-items: center; gap: 0.1rem; z-index: 1 }
h1 { flex: 1; margin: 0 0.5rem; font-size: 1.8rem; line-height: 1 }
aside { display: flex; flex-direction: column; gap: 1rem; pointer-events: none }
aside > :global(*) { z-index: 1; pointer-events: auto }

/* The score stays on top even during a drag, and a press goes through it to a hanging piece. */
aside > :global(.score) { z-index: 3; pointer-events: none }
.coach { min-height: 3em; margin: 0; line-height: 1.45 }

@media (max-width: 60rem), (max-height: 39rem) {
  header :global(:is(a, button)) { padding-inline: 0.55rem }
  header :global(span) { position: absolute; width: 1px; overflow: hidden; clip-path: inset(50%) }
}

@media (max-width: 46rem) and (orientation: portrait), (max-height: 39rem) {
  .table { --side: min(19rem, 100% - var(--least-mat) - 1rem); gap: 0.4rem 1rem; padding: 0.3rem 0.6rem 0.6rem }
  h1 { margin: 0 0.2rem; font-size: 1.25rem }
  aside { gap: 0.5rem }
  .coach { font-size: 0.9rem }
}

@media (max-width: 46rem) and (orientation: portrait) {
  .table {
    --mat-side: max(14rem, 100dvh - 19rem);
    grid-template-columns: minmax(0, max(21rem, var(--mat-side)));
    grid-template-rows: auto auto 1fr;
  }
  .table > :global(.mat) { width: min(100%, var(--mat-side)); margin-inline: auto }
}

/* With a mouse, the header also has to make room for Keys and for a scroll bar. */
@media (width < 340px) and (hover: hover) {
  header :global(:is(a, button)) { padding-inline: 0.35rem }
}

/* In a small, wide window only the tray stays beside the mat, so that a drag needs no scrolling. */
@media (width < 480px) and (orientation: landscape) {
  .table {
    grid-template-columns: max(var(--least-mat), min(100dvh - 14rem, 100% - 7rem)) minmax(0, 1fr);
    grid-template-rows: none;
    gap: 0.35rem 0.5rem;
    align-content: start;
  }
  aside { display: contents }
  :where(aside) > :global(*) { grid-column: 1 / -1 }
  aside > :global(.tray) { grid-area: 2 / 2; align-self: stretch }
}
