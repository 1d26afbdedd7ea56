.accounts { display: grid; grid-template-columns: minmax(0, 1fr); gap: 0.6rem }
h2 { font-size: 1.45rem }
