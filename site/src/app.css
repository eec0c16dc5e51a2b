.app { display: flex; flex-direction: column; height: 100dvh; background: var(--margin) }
main { display: flex; flex: 1; min-height: 0 }
.scores { display: flex; flex: 1; flex-direction: column; min-width: 0 }

/* On a phone, the student's panel goes below the grid. */
@media (width < 56rem) {
  .app { height: auto; min-height: 100dvh }
  main { flex-direction: column }
  .scores { flex: none; max-height: 72dvh }
}

@media print {
  .previewing { display: block; height: auto; min-height: 0; background: none }
}
