.report { display: grid; grid-template-columns: minmax(0, 1fr); gap: 1rem }
.named { display: flex; align-items: center; gap: 0.5rem; overflow-wrap: anywhere }

.sole { display: grid; gap: 0.6rem; padding-top: 0.8rem; border-top: 1px solid var(--border) }
.catches { display: grid; grid-template-columns: repeat(auto-fill, minmax(9.8rem, 1fr)); gap: 0.4rem }
.catches p { grid-column: 1 / -1 }
.catch { flex-direction: column; align-items: start; gap: 0; height: auto; padding: 0.4rem 0.6rem; white-space: normal; overflow-wrap: anywhere; text-align: start }
.catch small { color: var(--muted-foreground); font-size: 0.75rem; font-weight: 400 }

/* The figures come before the rule's name, which can wrap. */
.comparison :global(.data-table .wrap) { min-width: 5.5rem }
