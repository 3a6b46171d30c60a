/*
 * Where the table's parts go, in any window. The other sheets in this folder say how each part
 * looks, and leave every rule that depends on the window to this one.
 *
 *   Roomy     The mat, with everything else in a column beside it. The rest adjust this.
 *   Compact   On a phone, or in any short window, the same parts are drawn smaller.
 *   Stacked   Compact, in a window that's upright: the column goes below the mat.
 *   Squeezed  Compact, in a wide window of under 540 pixels: the column gives up width to the mat.
 *   Tiny      Compact, in one that's narrower still: only the tray stays beside the mat.
 *
 * Where two of those apply, the later one wins. screens/layout.tests tries each.
 */

/* Roomy. The mat is as large a square as the window has room for, and never under --least-mat. */
.table {
  --least-mat: 200px;
  --side: 21rem;
  display: grid;
  grid-template-columns: minmax(0, max(var(--least-mat), 100dvh - 5.75rem)) var(--side);
  grid-template-rows: auto 1fr;
  gap: 0.6rem 1.75rem;
  justify-content: center;
  align-items: start;
  min-height: 100dvh;
  padding: 0.75rem 1.25rem 1rem;
  overflow: clip;
}

header { grid-column: 1 / -1; display: flex; align-items: center; gap: 0.1rem }
h1 { flex: 1; margin: 0 0.5rem; font-size: 1.8rem; line-height: 1 }
aside { display: flex; flex-direction: column; gap: 1rem }
.coach { min-height: 3em; margin: 0; line-height: 1.45 }

/* A piece that hangs off the mat lies under the controls. In a drag, only the score is over it. */
.table { --z-controls: 1; --z-dragged-piece: 2; --z-score: 3 }
header, aside > :global(*) { z-index: var(--z-controls) }
.table > :global(.dragging) { z-index: var(--z-dragged-piece) }
aside > :global(.score) { z-index: var(--z-score) }

/* A press goes through the score, and the column's gaps, to a hanging piece. */
aside { pointer-events: none }
aside > :global(*) { pointer-events: auto }
aside > :global(.score) { pointer-events: none }

/* Compact. */
@media (max-width: 46rem) and (orientation: portrait), (max-height: 39rem) {
  .table { --side: min(19rem, 100% - var(--least-mat) - 1rem); gap: 0.4rem 1rem; padding: 0.3rem 0.6rem 0.6rem }
  h1 { margin: 0 0.2rem; font-size: 1.25rem }
  aside { gap: 0.5rem }
  .coach { font-size: 0.9rem }

  aside :global(.score div) { display: flex; gap: 0.4rem; align-items: baseline; justify-content: center }
  aside :global(.score dt) { white-space: nowrap }
  aside :global(.score dd) { font-size: 1.4rem }
  aside :global(.area) { order: 1 }

  aside :global(.pile) { padding: 0.35rem 0.25rem 0.2rem; gap: 0.1rem }
  aside :global(.pile > svg) { max-width: 3.6rem }
  aside :global(.mixed) { grid-template-columns: repeat(6, minmax(0, 1fr)) }
  aside :global(.mixed .size) { display: none }

  aside :global(.win) { gap: 0.4rem; padding: 0.7rem }
  aside :global(.win h2) { font-size: 1.35rem }
  aside :global(.win p) { margin: 0 }

  /* The line about the best takes its room from the spacing, so that the card grows no taller. */
  aside :global(.win:has(.best)) { gap: 0.1rem; padding-block: 0.5rem; line-height: 1.3 }
  aside :global(.win:has(.best) h2) { margin: 0 }
  aside :global(.win .best) { margin-bottom: 0.3rem }
}

/* Stacked. Its condition is the first half of Compact's. */
@media (max-width: 46rem) and (orientation: portrait) {
  .table {
    --mat-side: max(14rem, 100dvh - 19rem);
    grid-template-columns: minmax(0, max(21rem, var(--mat-side)));
    grid-template-rows: auto auto 1fr;
  }
  .table > :global(.mat) { width: min(100%, var(--mat-side)); margin-inline: auto }

  /* The score is right below the mat, and a shadow would show up the paper behind its words. */
  .table :global(.ground) { box-shadow: none }
}

/* Squeezed. It starts where Tiny ends. */
@media (480px <= width < 540px) and (orientation: landscape) {
  aside :global(.tools) { gap: 0.2rem }
  aside :global(.tools button) { font-size: 0.7rem }
}

/* Tiny. The tray stays beside the mat so that a drag needs no scrolling. */
@media (width < 480px) {
  /* Whichever way up the window is, the score is below the mat, as in Stacked. */
  .table :global(.ground) { box-shadow: none }

  @media (orientation: landscape) {
    .table {
      grid-template-columns: max(var(--least-mat), min(100dvh - 14rem, 100% - 7rem)) minmax(0, 1fr);
      grid-template-rows: none;
      gap: 0.35rem 0.5rem;
      align-content: start;
    }
    aside { display: contents }
    :where(aside) > :global(*) { grid-column: 1 / -1 }

    /* Each family has a column of piles. */
    aside :global(.tray) {
      grid-area: 2 / 2;
      align-self: stretch;
      grid-template: repeat(3, 1fr) / none;
      grid-auto-columns: minmax(0, 1fr);
      grid-auto-flow: column;
    }
    aside :global(.pile) { align-content: center }
    aside :global(.pile > svg) { max-width: 2rem }
  }

  /* The tray's place is wide enough for a win's card. */
  @media (orientation: landscape) and (width >= 400px) {
    aside :global(.win) { grid-area: 2 / 2; grid-template-columns: minmax(0, 1fr) }
    aside :global(.win .button) { padding-inline: 0.3rem; font-size: 0.85rem }
  }
}

/* The header stays one row in every layout. First its buttons lose their words. */
@media (max-width: 60rem), (max-height: 39rem) {
  header :global(:is(a, button)) { padding-inline: 0.55rem }
  header :global(span) { position: absolute; width: 1px; overflow: hidden; clip-path: inset(50%) }
}

/* A phone has no keys, and no room to spare. */
@media (max-width: 46rem) and (hover: none) {
  header :global(.keys) { display: none }
}

/* With a mouse, it has to make room for Keys and for a scroll bar. */
@media (width < 340px) and (hover: hover) {
  header :global(:is(a, button)) { padding-inline: 0.35rem }
}
