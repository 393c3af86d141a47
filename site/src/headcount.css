.seats { display: grid; justify-items: start; gap: .35rem; min-width: 8.5rem; margin: 0 }
.dots { display: flex; flex-wrap: wrap; gap: .25rem; max-width: 14rem }
.dots span { width: .9rem; height: .9rem; border-radius: 50% }
.taken { background: var(--primary) }
.short .taken { background: var(--destructive) }
.vacant { border: 1.5px dashed var(--muted-foreground) }

.roll-call { --gap: .75rem; padding: 1.25rem; border-radius: var(--radius); background: var(--muted) }
h2 { margin-top: .5rem; font-size: 1.05rem }
ul { display: grid; gap: .5rem; margin: 0; padding: 0; list-style: none }
li { display: flex; align-items: center; gap: .6rem }
.absent { color: var(--muted-foreground); filter: grayscale(1) }
