.drawing { fill: none; stroke: currentColor; stroke-linecap: round; stroke-linejoin: round }
.drawing path { stroke-width: var(--line, 1.4px); vector-effect: non-scaling-stroke }

.cell-drawing {
  --line: 1.75px;
  display: flex;
  gap: 1%;
  align-items: end;
  justify-content: center;
  height: 100%;
  padding: 0 5% 1.25rem;
  background: linear-gradient(var(--accent), var(--accent)) bottom / 100% 1.3rem no-repeat, var(--muted);
  color: var(--input);
}
.cell-drawing .drawing { flex: 0 1 4rem; min-width: 0 }
.cell-drawing .tall { flex-basis: 7rem }
.cell-drawing .sold { color: var(--side) }
