.gallery { max-width: 70rem; margin: auto; padding: 1.5rem 1.5rem 4rem }

.hero {
  display: grid;
  grid-template-columns: 1fr minmax(0, 28rem);
  gap: 3rem;
  align-items: center;
  padding: 1rem 0 2.5rem;
}
.hero h1 { font-size: clamp(2.4rem, 6vw, 4.25rem); line-height: 1.02; letter-spacing: -0.02em }
.hero em { color: var(--primary-text) }
.hero p { max-width: 30rem; margin: 1.25rem 0 1.75rem; font-size: 1.15rem; line-height: 1.55 }

.totals { margin: 0 0 1rem; font: 600 1.3rem var(--font-heading); font-variant-numeric: lining-nums }

.chapter {
  display: grid;
  grid-template-columns: 1.25fr repeat(3, minmax(0, 1fr));
  gap: 1.5rem;
  padding: 2rem 0;
  border-top: 1px solid var(--border);
}
.chapter header { padding-right: 1rem }
.chapter :global(.dissection) { width: 6rem; margin-bottom: 0.75rem }
.chapter h2 { font-size: 1.7rem }
.chapter p { margin-top: 0.5rem; color: var(--muted-foreground); line-height: 1.5 }

.level {
  display: flex;
  flex-wrap: wrap;
  gap: 0.25rem 0.5rem;
  align-items: baseline;
  align-content: start;
  justify-content: space-between;
  position: relative;
  color: inherit;
  text-decoration: none;
}
.level :global(.thumbnail) { margin-bottom: 0.3rem; transition: translate 0.15s, box-shadow 0.15s }
.level:hover :global(.thumbnail) { translate: 0 -4px; box-shadow: 0 10px 22px -8px #0008 }
.level strong { font: 600 1.15rem var(--font-heading) }
.level small { color: var(--muted-foreground); font-size: 0.85rem }

/* Where a card is narrow, a best and its mark go to the next line together. */
.best { color: var(--foreground); white-space: nowrap }
.best :global(svg) { display: inline; width: 1.15em; height: 1.15em; margin-left: 0.25em; vertical-align: -0.2em }
.trophy { color: light-dark(#94600a, #ffd45e) }
.tick { color: var(--primary-text) }

@media (max-width: 46rem) {
  .gallery { padding: 1rem 1rem 3rem }
  .hero { grid-template-columns: 1fr; gap: 1.75rem }
  .chapter { grid-template-columns: repeat(3, minmax(0, 1fr)); gap: 1rem 0.6rem }
  .chapter header { grid-column: 1 / -1; padding: 0 }
  .chapter :global(.dissection) { float: right; width: 4.5rem; margin: 0 0 0 1rem }
  .level strong { font-size: 1rem }
}
