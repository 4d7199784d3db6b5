.rules { display: grid; grid-template-columns: minmax(0, 1fr); gap: 0.75rem; align-content: start; outline: none }
header, footer { display: flex; align-items: center; gap: 0.6rem }
header :is(h2, h3) { flex: 1; overflow-wrap: anywhere }

.rule { gap: 0.7rem; padding: 1rem }
.rule.off { background: none; border-style: dashed; box-shadow: none; color: var(--muted-foreground) }

.sentence { display: grid; grid-template-columns: 2.1rem 1fr; gap: 0.35rem 0.2rem; align-items: baseline }
.sentence dd { margin: 0 }

footer { gap: 0.3rem; padding-top: 0.6rem; border-top: 1px solid var(--border) }
.record { display: grid; font-size: 0.8rem; line-height: 1.35 }
.record span { color: var(--tone-text) }
