header {
  display: flex;
  align-items: center;
  gap: 0.4rem;
  padding: 0.5rem 0.75rem 0.5rem 1rem;
  border-bottom: 1px solid var(--strong-rule);
}
/* The menu of classes is inside the heading, and mustn't inherit its type. */
h1 { min-width: 0; font: inherit; letter-spacing: inherit }
.class-name { max-width: 100%; padding-inline: 0.4rem; color: var(--foreground) }
.class-name span { overflow: hidden; font: 700 1.35rem var(--font-heading); text-overflow: ellipsis; white-space: nowrap }
.tools { display: flex; flex: none; gap: 0.15rem; margin-left: auto }

@media (width < 68rem) {
  .worded { padding-inline: 0.5rem }
  .worded span { display: none }
}

@media (width < 36rem) {
  header { display: grid; grid-template-columns: auto minmax(0, 1fr) auto; padding-bottom: 0.2rem }
  .tools { grid-column: 1 / -1; justify-content: space-between; margin: 0 }
}
