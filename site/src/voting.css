.vote { --gap: .75rem; border-color: var(--primary) }
.vote > * { margin: 0 }

.choices { display: grid; grid-template-columns: repeat(3, minmax(0, 1fr)); gap: .5rem; max-width: 28rem }
.choices button { min-height: 3rem; font-size: 1.05rem }

.tally { margin: 0 }
.ballots { display: grid; grid-template-columns: repeat(auto-fill, minmax(min(16rem, 100%), 1fr)); gap: .25rem 1rem; margin: 0; padding: 0; list-style: none }
.ballots:empty { display: none }
