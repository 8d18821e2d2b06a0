.tag { cursor: grab; outline: none }
rect { fill: var(--club-tag); stroke: #fffaf0; stroke-width: 1.5 }
.label { fill: var(--club-ink); font-size: 15px; font-weight: 700 }
.tag:focus-visible rect { stroke: #1d1b17; stroke-width: 3 }
