.figure { font-variant-numeric: tabular-nums }
small { display: block; color: var(--muted-foreground) }

/* On a phone each row is a card, where a figure and its note fit on one line. */
@media (width < 40rem) { small { display: inline; margin-inline-start: .5rem } }
