h1 { font-size: 1.75rem; overflow-wrap: anywhere }

.facts { display: flex; flex-wrap: wrap; gap: .25rem 1rem; align-items: center; margin-top: .4rem }
.facts > span { display: inline-flex; gap: .35rem; align-items: center }

.description { max-width: 70ch; white-space: pre-line; overflow-wrap: anywhere }

.part-name { display: flex; gap: .75rem; align-items: center; padding-block: .35rem; white-space: normal }
.part-name div { min-width: 0; overflow-wrap: anywhere }
.part-name strong { font-weight: 600 }
.part-name small { display: block; font-weight: 400 }
.kind {
  display: grid;
  flex: none;
  place-items: center;
  width: 2.75rem;
  height: 2.75rem;
  padding: .25rem .35rem .45rem;
  border-radius: var(--radius);
  background: var(--secondary);
}
