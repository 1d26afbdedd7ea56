.money { display: grid; grid-template-columns: 1fr 1fr; gap: 0.75rem }

.count {
  display: grid;
  grid-template-columns: auto minmax(0, 1fr);
  align-content: start;
  align-items: center;
  gap: 0 1.25rem;
  padding: 0.45rem 0.9rem;
  border: 1.5px solid color-mix(in srgb, currentColor 55%, transparent);
  border-radius: 10px;
}

.real { color: var(--real) }
.expected { border-style: dashed; color: var(--expected) }

h2 { font: 600 0.7rem var(--font-sans); letter-spacing: 0.08em; text-transform: uppercase }
h2 b { display: block; font: 600 1.8rem/1.15 var(--serif); letter-spacing: 0; text-transform: none }

dl { display: flex; flex-wrap: wrap; grid-column: 1 / -1; gap: 0 1rem; font-size: 0.85rem }
dl div { display: flex; gap: 0.3rem }
dt { order: 1; color: var(--faint-ink); font-weight: 400 }
dd { font-weight: 700 }

.due, .quarters { grid-column: 1 / -1; margin-top: 0.3rem; padding-top: 0.25rem; border-top: 1px solid var(--rule); font-size: 0.85rem }
.due strong { color: var(--debt) }

.bar { display: flex; height: 1rem; overflow: hidden; border-radius: 4px }
.bar span { transition: flex-grow 0.5s }
.in-chest { background: currentColor }
.in-jars { background: repeating-linear-gradient(90deg, currentColor 0 3px, #8a6a26 3px 5px) }
.gone { background: light-dark(#cdbd99, #4a4234) }

svg { height: 3rem; max-width: 100%; justify-self: end }
.axis { stroke: var(--rule) }
polyline { fill: none; stroke: currentColor; stroke-width: 2; stroke-linejoin: round }
circle { fill: currentColor }

@media (width < 40rem) {
  .money { gap: 0.5rem }
  .count { grid-template-columns: 1fr; padding-inline: 0.6rem }
  .bar, svg { display: none }
  dl { flex-direction: column }
  dl, .due, .quarters { font-size: 0.78rem; line-height: 1.3 }
}
