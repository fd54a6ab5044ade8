ul { display: grid; gap: 0.5rem; margin: 0; padding: 0; list-style: none }
li { display: flex; align-items: center; justify-content: space-between; gap: 0.75rem; margin: 0 }
li + li { padding-top: 0.5rem; border-top: 1px solid var(--border) }
button { flex: none }
