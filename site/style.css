@import "stet/look";

@palette { color: #a3262f; gray: warm }

/* Gold and solid always means real, and violet and dashed always means expected. */
:root {
  --serif: "Iowan Old Style", "Palatino Linotype", Palatino, Georgia, "Liberation Serif", serif;
  --night: #12141f;
  --paper: #f6edd9;
  --ink: light-dark(#2b2118, #f3ead6);
  --faint-ink: light-dark(#675846, #b3b0bd);
  --rule: light-dark(#d3c3a1, #34384e);
  --real: light-dark(#8a5d06, #edbd55);
  --expected: light-dark(#6544bd, #c3b0ff);
  --debt: light-dark(#a3262f, #ff9c8f);
  --done: light-dark(#33692f, #8fca7c);
  --fallen: light-dark(#8a4a32, #c59a80);
}

.trijn { --person: #b0509a }
.joris { --person: #e07b2a }
.lijsbet { --person: #d6334a }
.pieter { --person: #3f86c9 }
.maritge { --person: #2f9c8a }
.neel { --person: #e8799d }

html, body, .page { background: var(--night) }
:is(html, body):has(.spring), .page.light { background: var(--paper) }
h1, h2, h3, p, ul, dl, dd, figure { margin: 0 }
h1, h2, h3 { font-family: var(--serif); letter-spacing: 0 }

.page { max-width: 100rem; margin: 0 auto; padding: 0 1.25rem 1.25rem; color: var(--ink) }

.masthead { display: flex; flex-wrap: wrap; align-items: center; gap: 0 0.25rem; padding: 0.6rem 0 }
.masthead h1 { outline: none; margin-inline-end: auto; font: italic 400 1.75rem var(--serif) }

.winter { display: grid; grid-template: auto 1fr / 25rem minmax(0, 1fr); gap: 0.75rem 1rem; align-items: start }
.spring { display: grid; grid-template-columns: minmax(0, 1fr); gap: 1.5rem; max-width: 72rem; margin: 0 auto }
.parlour { grid-row: span 2; overflow: hidden; border-radius: 10px }

.paper { display: grid; gap: 0.7rem; padding: 0.9rem 1.1rem 1.1rem; background: var(--paper); color: var(--ink); outline: none }
.paper h2 { font-size: 1.45rem }

dialog:has(> .paper) { width: min(30rem, 100vw - 1.5rem); padding: 0; border: 0; background: var(--paper) }

.prose { font: 1.05rem/1.4 var(--serif) }
.real-coins { color: var(--real) }
.expected-coins { color: var(--expected) }
.aside { color: var(--faint-ink); font: italic 1rem/1.3 var(--serif) }
.eyebrow { color: var(--faint-ink); font: 600 0.7rem/1.6 var(--font-sans); letter-spacing: 0.08em; text-transform: uppercase }

.tally { display: flex; justify-content: space-around; gap: 1rem; text-align: center }
.tally div { display: flex; flex-direction: column-reverse; justify-content: start }
.tally dd { font: 600 2rem/1.1 var(--serif) }
.tally dt { color: var(--faint-ink); font-size: 0.82rem; font-weight: 400 }
.tally .fallen { color: var(--fallen) }
.tally .standing { color: var(--real) }
.tally .finished { color: var(--done) }

@media (width >= 62rem) {
  .winter .garden { position: sticky; top: 0.75rem }
}

@media (width < 40rem) {
  .masthead { justify-content: center }
  .masthead h1 { width: 100%; text-align: center }
}

@media (width < 62rem) {
  .parlour { justify-self: center; width: min(100%, 34rem) }
  .page { padding-inline: 0.6rem }
  .winter { grid-template: none / minmax(0, 1fr) }
  .winter .money { order: -1 }
}

@media (prefers-reduced-motion: reduce) {
  * { animation: none !important; transition: none !important }
}
