.unreadable { display: flex; align-items: center; gap: 1rem; margin: 0.75rem var(--gutter) 0 }
p { flex: 1; max-width: none; font-weight: 600 }
button { flex: none }
