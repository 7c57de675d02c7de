.help { width: min(46rem, 100vw - 2rem); max-width: none; }
h2 { color: var(--gold); font-size: 1.5rem; outline: none; }
b { color: var(--gold); }
ul { display: grid; gap: 0.6rem; margin: 0; padding: 0; list-style: none; }

.halves { display: grid; grid-template-columns: repeat(auto-fit, minmax(15rem, 1fr)); gap: 1rem 2.5rem; }
.halves p { margin-top: 0.75rem; color: var(--dim); }
