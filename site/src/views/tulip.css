.tulip, .tulip * { transition: all 0.9s var(--delay, 0s) }
.petal { fill: var(--person); stroke: #0006; stroke-width: 1.2 }
.flame { fill: #fff6df; opacity: 0 }
.left { rotate: -8deg }
.right { rotate: 8deg }

.asked, .postponed { scale: 0.75 }
.asked .petal { fill: #4a4633; stroke: #fff1c4; stroke-width: 2 }
.postponed .petal { fill: #394158; stroke: #8b93ab }

.at_risk { filter: drop-shadow(0 0 7px #a98cffaa) }
.at_risk .petal { fill: #40357a; stroke: #d6c9ff; stroke-width: 1.5; stroke-dasharray: 4 2.5 }
.safe .petal { fill: #e6b750; stroke: #7d5810 }

.done { scale: 1.2 }
.done .left { rotate: -25deg }
.done .right { rotate: 25deg }
.done .flame { opacity: 0.9 }

.collapsed { rotate: 112deg; scale: 0.85; translate: 0 -14px }
.collapsed .petal { fill: #856249; stroke: #35261c }
.collapsed .left { rotate: -24deg }
.collapsed .right { rotate: 20deg }

.tulip-icon { flex: none; width: 1.4rem; overflow: visible }
