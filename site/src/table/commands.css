button[aria-disabled="true"] { opacity: 0.45; pointer-events: auto }

.tools { display: grid; grid-template-columns: repeat(5, minmax(0, 1fr)); gap: 0.35rem }
.tools button {
  flex-direction: column;
  gap: 0.2rem;
  height: auto;
  padding: 0.55rem 0 0.4rem;
  background: var(--panel);
  font-size: 0.78rem;
  white-space: nowrap;
  touch-action: manipulation;
}
.tools button:not([aria-disabled="true"]):hover { border-color: var(--primary-text) }
.tools :global(svg) { width: 1.35rem; height: 1.35rem; color: var(--primary-text) }
