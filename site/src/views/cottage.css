.cottage { width: 100%; min-height: 10rem; border-radius: 10px }
.pole { fill: none; stroke: #5c3d26; stroke-width: 3 }
.blossom { fill: none; stroke: #fff; stroke-width: 5; stroke-dasharray: 0 9; stroke-linecap: round }
text { fill: #fffaee; font: italic 13px var(--serif); text-anchor: middle }
