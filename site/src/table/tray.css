.tray { display: grid; grid-template-columns: repeat(3, minmax(0, 1fr)); gap: 0.35rem }

.pile {
  position: relative;
  display: grid;
  justify-items: center;
  gap: 0.4rem;
  padding: 0.7rem 0.5rem 0.45rem;
  border: 1px solid var(--border);
  border-radius: var(--radius);
  background: var(--panel);
  font-size: 0.82rem;
  cursor: grab;
  touch-action: none;
  user-select: none;
  -webkit-user-select: none;
}
.pile > svg { width: 100%; height: auto; aspect-ratio: 1; overflow: visible; pointer-events: none }
.pile[aria-pressed="true"] { border-color: var(--primary-text); box-shadow: 0 0 0 2px var(--primary-text) }
.size { color: var(--muted-foreground) }

.bare { background: none; border-style: dashed; cursor: default }
.bare svg { opacity: 0.3 }
.bare :global(.face) { fill: none; stroke: currentColor }
.bare b { font-weight: normal; color: var(--muted-foreground) }

@media (max-width: 46rem) and (orientation: portrait), (max-height: 39rem) {
  .pile { padding: 0.35rem 0.25rem 0.2rem; gap: 0.1rem }
  .pile > svg { max-width: 3.6rem }
  .mixed { grid-template-columns: repeat(6, minmax(0, 1fr)) }
  .mixed .size { display: none }
}

/* Beside the mat in a small, wide window, each family has a column. */
@media (width < 480px) and (orientation: landscape) {
  .tray { grid-template: repeat(3, 1fr) / none; grid-auto-columns: minmax(0, 1fr); grid-auto-flow: column }
  .pile { align-content: center }
  .pile > svg { max-width: 2rem }
}
