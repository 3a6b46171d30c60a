.score { display: grid; grid-template-columns: repeat(3, 1fr); margin: 0; text-align: center }
.score div + div { border-left: 1px solid var(--border) }
.score dt { color: var(--muted-foreground); font-size: 0.82rem; font-weight: normal }
.score dd { margin: 0; font: 600 2.5rem/1.1 var(--font-heading); font-variant-numeric: lining-nums }
.score .over { color: light-dark(#b23a1c, #ff9a7a) }

.area { margin: 0 }
.bar { display: flex; height: 0.8rem; border: 1px solid var(--ink); border-radius: 4px; overflow: hidden }
.bar span { background: var(--piece) }
.bar span + span { box-shadow: inset 1px 0 var(--ink) }
.area figcaption { margin-top: 0.35rem; color: var(--muted-foreground); font-size: 0.82rem; text-align: center }

@media (max-width: 46rem) and (orientation: portrait), (max-height: 39rem) {
  .score div { display: flex; gap: 0.4rem; align-items: baseline; justify-content: center }
  .score dt { white-space: nowrap }
  .score dd { font-size: 1.4rem }
  .area { order: 1 }
}
