.tag { cursor: grab; outline: none }
.label { scale: var(--control-scale) }
rect { fill: var(--club-tag); stroke: #fffaf0; stroke-width: 1.5 }
text { fill: var(--club-ink); font-size: 15px; font-weight: 700; text-anchor: middle }
.tag:focus-visible rect { stroke: #1d1b17; stroke-width: 3 }
