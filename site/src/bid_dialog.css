.bid-dialog { width: 31rem }
h2 { overflow-wrap: anywhere }
input { height: 3rem; font-size: 1.4rem; font-weight: 650; font-variant-numeric: tabular-nums }
