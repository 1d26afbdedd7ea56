.opening, .closing { display: grid; justify-items: center; gap: 0.4rem; text-align: center }
.opening h2 { outline: none; font: italic 400 clamp(2rem, 6vw, 2.8rem)/1.1 var(--serif); scroll-margin-top: 100vh }
.opening .aside { max-width: 36rem; font-size: 1.15rem }
.tally { gap: 3vw; margin-top: 0.5rem }

.chapters { display: grid; grid-template-columns: repeat(auto-fit, minmax(min(21rem, 100%), 1fr)); gap: 1rem }

.chapter {
  display: grid;
  grid-template-rows: auto 1fr auto;
  gap: 0.8rem;
  padding: 1rem;
  border: 1px solid var(--rule);
  border-radius: 10px;
  background: #fffaee;
}

header { display: flex; align-items: center; gap: 0.8rem }
header svg { flex: none; width: 5.2rem; border: 3px solid #c8962f; border-radius: 50%; background: color-mix(in srgb, var(--person) 25%, #cdb98e) }
h3 { font-size: 1.35rem }
h3 small { color: var(--faint-ink); font: 0.8rem var(--font-sans) }
.verdict { color: var(--ink); font: italic 1.05rem/1.25 var(--serif) }

ul { display: grid; align-content: start; gap: 0.45rem; padding: 0; list-style: none }
li { display: flex; align-items: start; gap: 0.5rem; margin: 0; color: var(--faint-ink); font: 1rem/1.35 var(--serif) }
li.done { color: var(--ink) }
li small { padding: 0 0.4rem; border: 1px dashed; border-radius: 1rem; color: var(--expected); font: 0.7rem var(--font-sans); white-space: nowrap }

footer { display: flex; flex-wrap: wrap; justify-content: end; gap: 0 0.75rem; padding-top: 0.5rem; border-top: 1px solid var(--rule); font-size: 0.85rem; font-weight: 600 }
footer .expected-coins { margin-inline-end: auto }
.still-owed { color: var(--debt) }

@media (width < 40rem) {
  .tally { display: grid; grid-template-columns: 1fr 1fr; gap: 0.6rem 1rem }
  .tally dt { max-width: 7.5rem; margin-inline: auto }
}
