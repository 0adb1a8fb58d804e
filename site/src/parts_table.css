.figure { font-variant-numeric: tabular-nums }
small { display: flex; gap: .4rem; align-items: center; justify-content: end; color: var(--muted-foreground) }
