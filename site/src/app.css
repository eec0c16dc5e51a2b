.app { display: flex; flex-direction: column; height: 100dvh; background: var(--margin) }
main { display: flex; flex: 1; min-height: 0 }
.scores { display: flex; flex: 1; flex-direction: column; min-width: 0 }
