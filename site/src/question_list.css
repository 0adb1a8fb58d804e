ul:empty { display: none }
p { white-space: pre-line; overflow-wrap: anywhere }
form { gap: .5rem }
li form { margin-top: .5rem }
.question { font-weight: 600 }
.answer { margin-top: .5rem; padding-inline-start: .75rem; border-inline-start: 3px solid var(--accent) }
