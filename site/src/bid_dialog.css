.bid-dialog { width: 31rem }
h2 { overflow-wrap: anywhere }
input { height: 3rem; font-size: 1.4rem; font-weight: 650; font-variant-numeric: tabular-nums }

.suggestions { --gap: .5rem }
.suggestions button { display: block; flex: 1; height: auto; padding: .5rem .75rem; font-size: .87rem; font-weight: 400; text-align: start }
.suggestions strong { display: block; font-size: 1.05rem }

.forecast { display: grid; gap: .5rem }
