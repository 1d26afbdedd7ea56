.glow { fill: #a98cff; opacity: 0.7; filter: blur(12px); transition: r 1.2s }
text { fill: #f3ead6; font: italic 15px var(--serif); text-anchor: middle }

.wall { fill: #3d2c3a }
.mortar { fill: none; stroke: #0005 }
.coping { fill: #7f86a6 }

/* What's sold has the color of the stranger's cloak. */
.cloak, .sold { fill: #4f8a8b; stroke: #cfe6e2; stroke-width: 0.8 }
.hat { fill: #17151b; stroke: #cfe6e2; stroke-width: 0.8 }
