h2 { margin-top: .75rem }
ol { display: grid; gap: .25rem; margin: 0; padding: 0; list-style: none }
ol:empty { display: none }

.entry { display: flex; align-items: start; gap: .75rem; padding: .75rem; border-radius: var(--radius) }
.entry.marked { background: var(--caution-background); box-shadow: inset 3px 0 var(--warning) }
.body { display: grid; gap: .25rem; min-width: 0 }
.body > * { margin: 0 }
.byline { display: flex; flex-wrap: wrap; align-items: baseline; gap: .5rem }
.caution { display: flex; gap: .4rem; font-size: .85rem; font-weight: 500 }
.caution :global(svg) { flex: none; margin-top: .15rem }
.event { color: var(--muted-foreground); font-style: italic }
