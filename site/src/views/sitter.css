.clothes { fill: color-mix(in srgb, var(--person) 78%, #1a1210) }
.skin { fill: #f0c7a0 }
.cheek { fill: #e2766a; opacity: 0.4 }
.linen { fill: #f7f1e3 }
.eyes, .line, .crease, .pearls { fill: none; stroke: #45281c; stroke-linecap: round }
.eyes { stroke-width: 3 }
.line { stroke-width: 1.3 }
.crease { stroke: #a06c48; stroke-width: 0.9 }
.pearls { stroke: #fff; stroke-width: 3; stroke-dasharray: 0 4 }
.pleats { fill: none; stroke: #bfb49c; stroke-width: 6; stroke-dasharray: 1 3 }
