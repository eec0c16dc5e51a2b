ul { display: grid; gap: 0.8rem; margin: 0; padding: 0.9rem 0 0; border-top: 1px solid var(--strong-rule) }
li { display: grid; gap: 0.25rem; margin: 0 }
h3 { display: flex; justify-content: space-between; gap: 1rem; font: 600 0.88rem var(--font-sans) }
h3 span:last-child { flex: none }
small { color: var(--muted-foreground); font-weight: 400 }
p { color: var(--muted-foreground); font-size: 0.78rem; line-height: 1.35 }
.meter { height: 0.35rem; border-radius: 1rem; background: var(--rule) }
.meter div { height: 100%; border-radius: inherit; background: oklch(0.65 0.12 var(--hue)) }
.gain { display: flex; gap: 0.45rem; padding: 0.35rem 0.5rem; border-radius: 0.4rem; background: var(--tint); color: var(--ink) }

@media (prefers-reduced-motion: no-preference) {
  .meter div { transition: width 0.15s }
}
