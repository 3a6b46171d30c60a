.score { display: grid; grid-template-columns: repeat(3, 1fr); margin: 0; text-align: center }
.score div { display: grid; justify-items: center }
.score div + div { border-left: 1px solid var(--border) }
.score dt { color: var(--muted-foreground); font-size: 0.82rem; font-weight: normal }
.score dd { margin: 0; font: 600 2.5rem/1.1 var(--font-heading); font-variant-numeric: lining-nums }
.score .over { color: light-dark(#b23a1c, #ff9a7a) }

/* Each word has its own scrap of paper, so that a piece which hangs under it shows in between. */
.score :is(dt, dd) {
  border-radius: 4px;
  background: var(--paper);
  box-shadow: -0.22rem 0 var(--paper), 0.22rem 0 var(--paper);
}

.area { margin: 0 }
.bar { display: flex; height: 0.8rem; border: 1px solid var(--ink); border-radius: 4px; overflow: hidden }
.bar span { background: var(--piece) }
.bar span + span { box-shadow: inset 1px 0 var(--ink) }
.area figcaption { width: fit-content; margin: 0.35rem auto 0; background: var(--paper); color: var(--muted-foreground); font-size: 0.82rem; text-align: center }
