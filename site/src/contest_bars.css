.bar { display: flex; height: 2.5rem; overflow: hidden; border-radius: var(--radius); background: var(--secondary) }
.bar.thin { height: .5rem; border-radius: 2px }

.piece {
  container-type: inline-size;
  display: flex;
  align-items: center;
  background: var(--side);
  color: var(--on-side);
  transition: width .5s ease;
}
.piece + .piece { box-shadow: inset 2px 0 var(--card) }
.piece.scrap { background: var(--scrap-stripes) }
.piece span { overflow: hidden; padding-inline: .7rem; font-size: .85rem; font-weight: 600; text-overflow: ellipsis; white-space: nowrap }
.piece.scrap span, .thin span { display: none }

.comparison { display: grid; grid-template-columns: auto minmax(0, 1fr) auto; gap: .3rem .75rem; margin: 0 }
.comparison > div { display: grid; grid-column: 1 / -1; grid-template-columns: subgrid; align-items: center }
.comparison :is(dt, dd) { margin: 0; color: var(--muted-foreground); font-size: .9rem }
.comparison .ahead :is(dt, dd) { color: var(--side); font-weight: 700 }
.amount { min-width: 4rem; font-variant-numeric: tabular-nums; text-align: end }

@container (width < 5.5rem) { .piece span { display: none } }
@media (prefers-reduced-motion) { .piece { transition: none } }
