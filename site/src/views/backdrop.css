.glow { fill: #a98cff; opacity: 0.7; filter: blur(12px); transition: r 1.2s }
text { fill: #f3ead6; font: italic 15px var(--serif); text-anchor: middle }
