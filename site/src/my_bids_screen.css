.stake { display: grid; grid-template-columns: minmax(0, 2fr) minmax(0, 3fr); gap: 1.25rem 3rem; align-items: start; overflow-wrap: anywhere }
h3 { font-size: 1.05rem }
li:first-child { padding-top: 0 }
li:last-child { padding-bottom: 0; border-bottom: 0 }

@media (width < 52rem) { .stake { grid-template-columns: minmax(0, 1fr) } }
