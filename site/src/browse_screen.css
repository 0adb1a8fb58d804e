.filters input { flex: 0 1 20rem; width: auto }

@media (width < 40rem) { .filters input { flex-grow: 1 } }
