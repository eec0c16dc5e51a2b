header {
  display: flex;
  align-items: center;
  gap: 0.4rem;
  padding: 0.5rem 0.75rem 0.5rem 1rem;
  border-bottom: 1px solid var(--strong-rule);
}
h1 { overflow: hidden; font-size: 1.35rem; text-overflow: ellipsis; white-space: nowrap }
.tools { display: flex; flex: none; gap: 0.15rem; margin-left: auto }

@media (width < 68rem) {
  .worded { padding-inline: 0.5rem }
  .worded span { display: none }
}
