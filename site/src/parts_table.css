.figure { font-variant-numeric: tabular-nums }
small { display: block; color: var(--muted-foreground) }
