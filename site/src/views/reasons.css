h3 { margin-bottom: 0.5rem }
h4 { display: flex; align-items: center; gap: 0.5rem; font-size: 0.9rem }
.name { flex: 1; overflow-wrap: anywhere }
.reason { display: grid; gap: 0.3rem; padding: 0.6rem 0; border-top: 1px solid var(--border) }

.check { display: grid; grid-template-columns: 1.45rem 1fr auto; gap: 0.5rem; color: var(--muted-foreground); font-size: 0.85rem }
.check [role="img"] { justify-self: center }
.check.holds { color: var(--foreground) }
.reading { max-width: 9.5rem; font-weight: 600; text-align: end }
