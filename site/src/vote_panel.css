.vote { --gap: .75rem; border-color: var(--primary) }
.vote > * { margin: 0 }
