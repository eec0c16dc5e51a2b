.setup { display: grid; gap: 1.1rem; width: min(30rem, 100%); margin: 10vh auto auto; padding: 1rem }
h2 { font: 700 1.8rem var(--font-heading) }
ol { display: grid; gap: 0.6rem; margin: 0; padding: 0; list-style: none }
li { margin: 0; counter-increment: step }
button {
  display: grid;
  grid-template-columns: auto 1fr;
  gap: 0 0.9rem;
  width: 100%;
  padding: 0.9rem 1rem;
  border: 1px solid var(--strong-rule);
  border-radius: 0.7rem;
  background: var(--paper);
  text-align: left;
  cursor: pointer;
}
button:hover { border-color: var(--primary-text) }
button::before {
  content: counter(step);
  display: grid;
  grid-row: span 2;
  place-items: center;
  align-self: center;
  width: 2.2rem;
  height: 2.2rem;
  border: 2px solid var(--primary-text);
  border-radius: 50%;
  color: var(--primary-text);
  font: 700 1.1rem var(--font-heading);
}
.done button::before { content: "✓"; background: var(--primary-text); color: var(--paper) }
