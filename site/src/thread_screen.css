.closed-door { display: grid; justify-items: center; gap: 1rem; max-width: 32rem; margin: 10vh auto; text-align: center }
.closed-door > * { margin: 0 }
.door { width: 4.5rem; height: 4.5rem; color: var(--primary-text); stroke-width: 1.25 }

.overview { display: flex; flex-wrap: wrap; gap: 1rem 2.5rem; margin: 0 }
.overview > div { display: block }
dt { color: var(--muted-foreground); font-size: .8rem }
dd { margin: 0; font-weight: 600 }
