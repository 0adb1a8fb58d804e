.deals { display: grid; gap: .75rem; padding: 1.5rem 1.5rem .75rem; border-color: var(--success-mark) }
h2 { display: flex; gap: .5rem; align-items: center; color: var(--success); font-size: 1.25rem }
ul { margin: 0; padding: 0; list-style: none }
li { display: grid; grid-template-columns: 16rem minmax(0, 1fr) auto; gap: .25rem 1.25rem; align-items: center; padding-block: .75rem; border-top: 1px solid var(--border); overflow-wrap: anywhere }
li div { display: grid; justify-items: start }
.owed { font-size: 1.25rem; font-variant-numeric: tabular-nums }

@media (width < 52rem) {
  .deals { padding: 1rem 1rem .25rem }
  li { grid-template-columns: minmax(0, 1fr) auto }
  .lots { grid-area: 2 / 1 / auto / -1 }
}
