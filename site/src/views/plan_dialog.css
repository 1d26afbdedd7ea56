.sum { text-transform: none }
.standing { display: flex; align-items: center; gap: 0.4rem; font-weight: 600 }
ul { padding: 0; list-style: none }
li { display: flex; justify-content: space-between; align-items: baseline; gap: 1rem; margin: 0; padding: 0.25rem 0; border-top: 1px solid var(--rule) }
small { color: var(--faint-ink); text-align: end }
.real small { color: var(--real); font-weight: 700 }
.hoped small { color: var(--expected); font-weight: 700 }
:is(.lost, .called_off) small { color: var(--fallen); font-weight: 700 }
