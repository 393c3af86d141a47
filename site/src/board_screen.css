ul { margin: 0; padding: 0; list-style: none }
ul:empty { display: none }

.cards { display: grid; gap: .75rem }
.card { position: relative; display: flex; flex-wrap: wrap; align-items: center; gap: .75rem 1.5rem }
.card:hover { border-color: var(--primary) }
.card > *, .about > *, .hallway > * { margin: 0 }
.card h2 { font: 600 1.3rem / 1.25 var(--font-heading) }
.card h2 a { color: inherit; text-decoration: none }
.card h2 a::after { content: ""; position: absolute; inset: 0 }
.about { flex: 1 1 18rem; display: grid; gap: .3rem; min-width: 0 }
.facts { display: flex; flex-wrap: wrap; align-items: center; gap: .25rem 1rem; font-size: .85rem }

.hallway { display: grid; gap: .75rem; padding: 1.25rem; border-radius: var(--radius); background: var(--muted) }
.hallway h2 { display: flex; align-items: center; gap: .5rem; font-size: 1.05rem }
.hallway ul { max-height: 24rem; overflow-y: auto }
.hallway li { padding-block: .5rem; border-bottom: 1px solid var(--border) }
.hallway li a { color: inherit; text-decoration: none }
