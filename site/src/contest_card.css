.contest { display: grid; gap: 1.25rem; padding: 1.5rem }
.contest > header { display: flex; flex-wrap: wrap; gap: .25rem 1rem; align-items: baseline; justify-content: space-between }
h2 { font-size: 1.25rem }

.side-row { display: grid; grid-template-columns: 11.5rem minmax(0, 1fr) 12.5rem; gap: .5rem 1.25rem; align-items: start }
h3 { color: var(--side); font-size: .8rem; letter-spacing: .04em; text-transform: uppercase }
.total { font-size: 1.75rem; font-weight: 700; line-height: 1.2; letter-spacing: -.02em; font-variant-numeric: tabular-nums }

.legend { display: flex; flex-wrap: wrap; gap: .25rem 1rem; align-items: center; margin-top: .45rem; font-size: .87rem }
.swatch { display: inline-block; width: .7rem; height: .7rem; margin-inline-end: .4rem; border-radius: 2px; background: var(--side) }
.swatch.scrap { background: var(--scrap-stripes) }

.side-state { display: grid; gap: .4rem; align-content: center; min-height: 2.5rem }
.leads { display: flex; gap: .4rem; align-items: center; color: var(--side); font-weight: 650 }
.needs strong { font-size: 1.15rem }

.rule { max-width: none; padding-top: 1rem; border-top: 1px solid var(--border); font-size: .87rem }

@media (width < 52rem) {
  .contest { padding: 1rem }
  .side-row { grid-template-columns: minmax(0, 1fr) auto }
  .side-row > :nth-child(2) { grid-area: 2 / 1 / auto / -1 }
  .side-state { justify-items: end }
}
