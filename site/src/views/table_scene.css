.scene { position: relative; container-type: inline-size }
svg { display: block; width: 100% }
text { fill: #4a3b2a; font: italic 11px var(--serif); text-anchor: middle }

.seat { transition: all 0.4s }
.scene:has(.speaking) .seat:not(.speaking) { filter: brightness(0.72) }
.speaking { translate: 0 -14px; scale: 1.1 }

.lit { transition: opacity 1.2s }
.snuffed .lit { opacity: 0 }
.flame { transform-origin: 200px 73px; animation: flicker 0.9s infinite alternate ease-in-out }

/* The reply is written on the edge of the table, so it's sized with the picture. */
.reply {
  position: absolute;
  inset: 76.5% 0 0;
  align-content: center;
  padding: 0 3cqw;
  color: #fdf1d8;
  font: italic 3.7cqw/1.15 var(--serif);
  text-align: center;
}

@keyframes flicker { from { rotate: -5deg } to { rotate: 5deg; scale: 1 1.1 } }
