section {
  display: grid;
  gap: 0.4rem;
  padding: 0.8rem 0.9rem;
  border: 1px solid var(--strong-rule);
  border-radius: 0.7rem;
  background: var(--paper);
  font-size: 0.85rem;
}
h3 { font: 600 0.9rem var(--font-sans) }
small { color: var(--muted-foreground); font-size: inherit; font-weight: 400 }
strong { color: var(--primary-text); font: 700 2.3rem / 1 var(--font-heading) }
strong.words { color: var(--foreground); font-size: 1.5rem }
ul { display: grid; grid-template-columns: 1fr 1fr; gap: 0.1rem 1.1rem; margin: 0; padding: 0; font-size: 0.78rem }
li { display: flex; min-width: 0; margin: 0; white-space: nowrap }
li span { flex: 1; overflow: hidden; text-overflow: ellipsis }
.aside { padding-top: 0.4rem; border-top: 1px solid var(--rule); color: var(--muted-foreground) }
.second { display: grid; gap: inherit; padding-top: 0.6rem; border-top: 1px solid var(--strong-rule) }
