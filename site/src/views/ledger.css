ul { display: grid; grid-template-columns: minmax(0, 1fr); gap: 0.45rem; padding: 0; list-style: none }
li { display: flex; flex-wrap: wrap; justify-content: space-between; align-items: baseline; gap: 0 1rem; margin: 0 }
small { display: flex; flex-wrap: wrap; align-items: center; gap: 0.2rem; color: var(--muted-foreground) }

/* An amount that has no room beside its label goes below it. */
li div { flex: 1 1 min-content }
.amount { margin-inline-start: auto; font-variant-numeric: tabular-nums; white-space: nowrap }
.net { padding-top: 0.5rem; border-top: 3px double var(--input); font-weight: 700 }
