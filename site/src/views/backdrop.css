.glow { fill: #a98cff; opacity: 0.7; filter: blur(12px); transition: r 1.2s }

/* The outline keeps a label readable where a root runs behind it. */
text { fill: #f3ead6; stroke: light-dark(#4d3727, #261c17aa); stroke-width: 5; stroke-linejoin: round; paint-order: stroke; font: italic 15px var(--serif); text-anchor: middle }

/* Each pair of colors is for spring, and then for winter. */
.high { stop-color: light-dark(#9cc6e4, #151932) }
.middle { stop-color: light-dark(#d3e5ea, #222a4e) }
.low { stop-color: light-dark(#f3efd9, #3d3f66) }
.skyline { color: light-dark(#b2c1c8, #1d2340); fill: currentColor }
.window { fill: light-dark(#6f838f, #e0ad56); opacity: 0.55 }
.wall { fill: light-dark(#b9765a, #3d2c3a) }
.mortar { fill: none; stroke: light-dark(#fff5, #0005) }
.coping { fill: light-dark(#e4d6b8, #7f86a6) }
.grass-or-snow { fill: light-dark(#7faa58, #b9c0da) }
.soil { fill: light-dark(#4d3727, #261c17) }

.sun { fill: #ffe9a0; filter: drop-shadow(0 0 14px #fff6cf) }
.moon { fill: #f4ecd0; opacity: 0.8 }

/* What's sold has the color of the stranger's cloak. */
.cloak, .sold { fill: #4f8a8b; stroke: #cfe6e2; stroke-width: 0.8 }
.hat { fill: #17151b; stroke: #cfe6e2; stroke-width: 0.8 }
