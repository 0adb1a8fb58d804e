.struck s { color: var(--muted-foreground) }
.struck small { display: block; color: var(--destructive) }
.automatic { display: block }
.remedies { --gap: .35rem; flex-wrap: nowrap; justify-content: end }
