.seams { fill: none; stroke: var(--ink); stroke-width: 0.05; opacity: 0.16; stroke-linejoin: round }

@media (prefers-reduced-motion: no-preference) {
  .piece { transition: transform 0.16s ease-out }
  .paper { animation: settle 0.3s ease-out }
}

/* New pieces shrink for a moment, which opens the cuts between the four that a split makes. */
@keyframes settle {
  35% { scale: 0.9 }
}
