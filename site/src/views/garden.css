/* The page is dark in winter and light in spring, and the garden follows it from night to day. */
.garden { overflow: hidden; border-radius: 10px; background: light-dark(#fffaee, #1c1512) }
.scroller { overflow-x: auto }

/* The backdrop runs past the view box, to fill the sides when the height is what limits it. */
.bed { display: block; width: 100%; min-width: 44rem; max-width: none; max-height: max(100dvh - 13.5rem, 30rem) }

.star { fill: #e9e2ff; opacity: 0.5; animation: twinkle 3.1s infinite alternate }

.stem { fill: none; stroke-linecap: round; animation: appear 1s; transition: all 0.9s var(--delay, 0s) }
.stem.real { stroke: light-dark(#b9821a, #dcae4c); stroke-width: 3 }
.stem.hoped { stroke: #b9a3ff; stroke-width: 2.2; stroke-dasharray: 6 6 }
.stem:is(.lost, .paid_off, .called_off) { stroke: #96775e; stroke-width: 2.2; stroke-dasharray: 1 5 }

.flower { outline: none; cursor: pointer; animation: sprout 0.8s }
.reach { fill: transparent }
.flower:hover .reach { fill: light-dark(#ffffff55, #ffffff14) }
.flower:focus-visible .reach { stroke: light-dark(#2b2118, #fff1c4); stroke-width: 2 }
.tag { fill: light-dark(#f4f6ea, #1d2340); opacity: 0.85; filter: blur(3px) }
text { fill: var(--ink); font: 14px var(--serif); text-anchor: middle; transition: fill 0.9s var(--delay, 0s) }
.weeks-left { font: 700 15px var(--font-sans) }
.safe .weeks-left { fill: #33230a }
.postponed text { fill: light-dark(#4d556e, #b4bad0) }
.collapsed text { fill: light-dark(#7a4a32, #b79c88) }

figcaption { display: flex; flex-wrap: wrap; justify-content: center; gap: 0 0.9rem; padding: 0.25rem; color: var(--faint-ink); font-size: 0.8rem }
figcaption p { width: 100%; padding: 0.15rem 0.5rem; text-align: center }
figcaption span { display: flex; align-items: center; gap: 0.15rem }

/* At the crash, a garden that's beside the table is shown whole. */
.crash .bed { min-width: 0 }

/* Otherwise it comes before the table, with room below it for the news. It shrinks just as far as
   it must for every falling flower to fit the screen. */
@media (width < 62rem) {
  .crash { order: -1; scroll-margin-top: 0.5rem }
  .crash .bed { min-width: min(44rem, 100% * 1000 / var(--falling-width)); max-height: calc(100dvh - 1rem) }
  .crash figcaption { display: none }
}

@keyframes twinkle { to { opacity: 0.15 } }
@keyframes appear { from { opacity: 0 } }
@keyframes sprout { from { opacity: 0; translate: 0 24px } }
