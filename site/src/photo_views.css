.photos { display: grid; grid-template-columns: repeat(auto-fill, minmax(9rem, 1fr)); gap: .5rem; padding: 0; list-style: none }
.photos:empty { display: none }
.photos li { position: relative }
.photos .plain { display: block; width: 100%; padding: 0; cursor: zoom-in }
.photos img { display: block; width: 100%; aspect-ratio: 4 / 3; border-radius: var(--radius); object-fit: cover }
.remove { position: absolute; top: .35rem; inset-inline-end: .35rem }
.empty { padding-block: 1.5rem }

.viewer { width: min(64rem, 100%); max-width: calc(100vw - 2rem) }
.frame { height: 70dvh; margin-top: .75rem }
