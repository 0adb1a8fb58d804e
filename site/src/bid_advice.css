.suggestions { --gap: .5rem }
.suggestions button { display: block; flex: 1; height: auto; padding: .5rem .75rem; font-size: .87rem; font-weight: 400; text-align: start }
.suggestions strong { display: block; font-size: 1.05rem }

.forecast { display: grid; gap: .5rem }
