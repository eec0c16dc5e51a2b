footer {
  display: flex;
  flex: none;
  align-items: center;
  gap: 0 1rem;
  min-height: 3rem;
  padding: 0.2rem 0.5rem 0.2rem 1rem;
  border-top: 1px solid var(--strong-rule);
}
p { flex: 1; margin: 0; font-size: 0.82rem; line-height: 1.3; overflow-wrap: anywhere }
b { margin-right: 0.5rem }
div { display: flex }

@media (width < 56rem) {
  footer { flex-direction: column; align-items: stretch; padding: 0.4rem 0.75rem }
  p { flex: none; min-height: 2.6em }
  div { justify-content: space-between }
}
