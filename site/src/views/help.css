.help { width: 46rem }
.halves { display: grid; grid-template-columns: repeat(auto-fit, minmax(16rem, 1fr)); gap: 1.5rem 2.5rem }
section { display: flex; flex-direction: column; gap: 0.8rem }
button { align-self: end; margin-top: auto }
