.refusal { display: flex; align-items: start; gap: 1rem; margin: 0.75rem var(--gutter) }
.refusal div { flex: 1; min-width: 0; overflow-wrap: anywhere }
p { max-width: none }
ul { margin-top: 0.4rem; padding: 0; list-style: none }
button { flex: none }
