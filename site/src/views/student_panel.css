aside {
  position: relative;
  display: flex;
  flex: none;
  flex-direction: column;
  gap: 1rem;
  width: 22.5rem;
  padding: 1rem 1.1rem;
  overflow-y: auto;
  border-left: 1px solid var(--strong-rule);
  font-variant-numeric: tabular-nums;
  overflow-wrap: anywhere;
}
header { display: flex; align-items: center; gap: 0.8rem }
button { flex: none }
hgroup { flex: 1; min-width: 0 }
h2 { font: 700 1.5rem / 1.15 var(--font-heading) }
b { color: var(--foreground) }
.seal {
  display: grid;
  flex: none;
  place-items: center;
  width: 3.4rem;
  height: 3.4rem;
  border: 2px solid;
  /* It's a little uneven, as if the teacher had circled it. */
  border-radius: 52% 48% 55% 45% / 47% 54% 46% 53%;
  background: var(--tint);
  color: var(--ink);
  font: 700 1.5rem var(--font-heading);
  rotate: -6deg;
}

@media (width < 56rem) {
  aside { width: auto; border-top: 1px solid var(--strong-rule); border-left: 0 }
}
