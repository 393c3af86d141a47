.others { --gap: .5rem }
.others > * { margin: 0 }
h2 { font-size: 1.05rem }
ul { padding: 0; list-style: none }
li { display: flex; flex-wrap: wrap; align-items: baseline; justify-content: space-between; gap: .25rem .5rem; margin: 0; padding-block: .5rem; border-bottom: 1px solid var(--border) }
li a { font-weight: 600 }
li small { flex-basis: 100% }
.standing { display: flex; flex-wrap: wrap; gap: .25rem; min-width: 0 }
