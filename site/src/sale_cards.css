.sale-cards { display: grid; grid-template-columns: repeat(auto-fill, minmax(min(19rem, 100%), 1fr)); gap: 1.25rem; padding: 0; list-style: none }

.card { position: relative; display: grid; grid-template: auto 1fr auto auto / minmax(0, 1fr); gap: .9rem; padding: 0; overflow: hidden }
.card:hover, .card:focus-within { border-color: var(--input); box-shadow: 0 2px 10px #0001 }
.cover { height: 10rem }
.cover img { width: 100%; height: 100%; object-fit: cover }
hgroup, .figures { padding-inline: 1rem }
hgroup { align-self: start; overflow-wrap: anywhere }
hgroup p { font-size: .9rem }
h3 { font-size: 1.05rem }
footer { display: flex; gap: 1rem; justify-content: space-between; margin: 0; padding: .7rem 1rem; border-top: 1px solid var(--border); font-size: .9rem }
footer .muted { white-space: nowrap }
.verdict { font-weight: 600 }

/* The title's link covers the whole card. */
h3 a { color: inherit; text-decoration: none }
h3 a::after { content: ""; position: absolute; inset: 0; z-index: 1 }
