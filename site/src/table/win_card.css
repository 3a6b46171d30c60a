.win { display: grid; gap: 0.6rem; padding: 1.1rem; border: 2px solid var(--primary-text); border-radius: 14px; background: var(--panel) }
.win h2 { display: flex; gap: 0.5rem; align-items: center; font-size: 1.7rem }
.golden { border-color: #d18a1f; background: var(--gold); color: var(--ink) }

@media (max-width: 46rem) and (orientation: portrait), (max-height: 39rem) {
  .win { gap: 0.4rem; padding: 0.7rem }
  .win h2 { font-size: 1.35rem }
  .win p { margin: 0 }

  /* The line about the best takes its room from the spacing, so that the card grows no taller. */
  .win:has(.best) { gap: 0.1rem; padding-block: 0.5rem; line-height: 1.3 }
  .win:has(.best) h2 { margin: 0 }
  .win .best { margin-bottom: 0.3rem }
}

/* Here the tray was beside the mat, and its place is wide enough for the card. */
@media (400px <= width < 480px) and (orientation: landscape) {
  .win { grid-area: 2 / 2; grid-template-columns: minmax(0, 1fr) }
  .win :global(.button) { padding-inline: 0.3rem; font-size: 0.85rem }
}
