.tray { display: grid; grid-template-columns: repeat(3, minmax(0, 1fr)); gap: 0.35rem }

.pile {
  position: relative;
  display: grid;
  justify-items: center;
  gap: 0.4rem;
  padding: 0.7rem 0.5rem 0.45rem;
  border: 1px solid var(--border);
  border-radius: var(--radius);
  background: var(--panel);
  font-size: 0.82rem;
  cursor: grab;
  touch-action: none;
  user-select: none;
  -webkit-user-select: none;
}
.pile > svg { width: 100%; height: auto; aspect-ratio: 1; overflow: visible; pointer-events: none }
.pile[aria-pressed="true"] { border-color: var(--primary-text); box-shadow: 0 0 0 2px var(--primary-text) }
.size { color: var(--muted-foreground) }

.bare { background: none; border-style: dashed; cursor: default }
.bare svg { opacity: 0.3 }
.bare :global(.face) { fill: none; stroke: currentColor }
.bare b { font-weight: normal; color: var(--muted-foreground) }
