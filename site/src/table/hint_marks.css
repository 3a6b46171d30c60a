/* A dark casing shows the color on any piece, and the gaps let a selection show through. */
.marks { fill: none; stroke-linejoin: round; pointer-events: none }
.marks > * { vector-effect: non-scaling-stroke }
.marks path { stroke-dasharray: 7 5 }
.casing { stroke: var(--ink); stroke-width: 6px }
.line { stroke: var(--hint); stroke-width: 3px }
.outlined path.line { fill: var(--hint); fill-opacity: 0.3 }

/* Heavier lines would hide which way a small piece faces. */
.fine path { stroke-dasharray: 4 1.5 }
.fine path.casing { stroke-width: 3.5px }
.fine path.line { stroke-width: 1.5px; fill: var(--hint); fill-opacity: 0.5 }

.pile-mark {
  position: absolute;
  inset: 0;
  border: 3px solid var(--ink);
  border-radius: calc(var(--radius) - 1px);
  outline: 3px dashed var(--hint);
  outline-offset: -3px;
  pointer-events: none;
}
.pile-mark :global(svg) {
  position: absolute;
  top: -0.4rem;
  right: -0.3rem;
  z-index: 1; /* Over the next pile. This counts only within the tray. */
  width: 1.4rem;
  height: 1.4rem;
  padding: 0.15rem;
  border: 1px solid var(--ink);
  border-radius: 50%;
  background: var(--hint);
  color: var(--ink);
}
