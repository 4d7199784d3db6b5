.welcome { display: flex; align-items: center; gap: 1rem; padding: 0.4rem var(--gutter); background: rgb(240 192 96 / 0.24) }
p { flex: 1; max-width: none }
button { flex: none }
