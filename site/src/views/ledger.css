ul { display: grid; gap: 0.45rem; padding: 0; list-style: none }
li { display: flex; justify-content: space-between; align-items: baseline; gap: 1rem; margin: 0 }
small { display: flex; align-items: center; gap: 0.2rem; color: var(--muted-foreground) }
.amount { font-variant-numeric: tabular-nums; white-space: nowrap }
.net { padding-top: 0.5rem; border-top: 3px double var(--input); font-weight: 700 }
