.tag { cursor: grab; outline: none }
.label { scale: var(--control-scale) }
rect { fill: var(--club-dark); stroke: #fffaf0; stroke-width: 1.5 }
text { fill: #fff; font-size: 15px; font-weight: 700; text-anchor: middle }
.tag:focus-visible rect { stroke: #1d1b17; stroke-width: 3 }
