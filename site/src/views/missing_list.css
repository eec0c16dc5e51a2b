section { display: grid; gap: 0.4rem; font-size: 0.85rem }
h3 { font: 600 0.9rem var(--font-sans) }
small { color: var(--muted-foreground); font-size: 0.78rem; font-weight: 400 }
ul { display: grid; gap: 0.2rem; margin: 0; padding: 0 }
li { display: flex; align-items: baseline; justify-content: space-between; gap: 0.6rem; margin: 0 }
b { flex: none }
.together { padding-top: 0.2rem; border-top: 1px solid var(--rule); font-weight: 600 }
