form { max-width: none }
hgroup { margin-top: .75rem }
output { font-weight: 650; font-variant-numeric: tabular-nums }

.cell-fields { display: grid; grid-template-columns: 3fr 2fr 2fr; gap: 1rem }

.part-rows { display: grid; gap: .5rem; margin: 0; padding: 0; list-style: none }
.part-rows li {
  display: grid;
  grid-template-columns: 9.5rem 3fr 4fr 8.5rem auto;
  gap: .75rem;
  align-items: start;
  padding: .75rem 1rem 1rem;
  border-radius: var(--radius);
  background: var(--muted);
}
.part-rows button { margin-top: 1.6rem }

@media (width < 52rem) {
  .cell-fields, .part-rows li { grid-template-columns: 1fr }
  .part-rows button { margin-top: 0; justify-self: end }
}
