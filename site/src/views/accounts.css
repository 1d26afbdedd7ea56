.accounts { display: grid; grid-template-columns: minmax(0, 1fr); gap: 0.6rem; width: min(100%, 46rem); margin: 0 auto; --background: var(--paper); --row-background: var(--paper) }
h2 { font-size: 1.45rem }
