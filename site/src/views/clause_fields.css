.measure { display: grid; grid-template-columns: 1.7rem minmax(0, 1fr) auto; align-items: center; gap: 0.35rem }
.measure select { font-weight: 600 }

.fields { display: grid; grid-template-columns: repeat(2, minmax(0, 1fr)); gap: 0.5rem }
label { gap: 0.15rem; color: var(--muted-foreground); font-size: 0.78rem }
select, .input { width: 100%; min-width: 0 }
input { min-width: 0 }
.input:has(:invalid, [aria-invalid="true"]) { border-color: var(--destructive); outline-color: var(--destructive) }
.fields > :global(.field-error) { grid-column: 1 / -1 }
