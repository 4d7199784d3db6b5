.more { flex-basis: 100%; grid-column: 1 / -1; padding: 0.3rem 0 }
