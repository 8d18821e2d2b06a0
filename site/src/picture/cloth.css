.shadow { fill: #2f5a1d; opacity: 0.28; transform: translate(3px, 6px) }
.undyed { fill: #fffaf0 }
.dye { mix-blend-mode: multiply; cursor: grab }
.wash { fill: var(--club); opacity: 0.21 }
.thread > * { fill: var(--club); opacity: 0.14 }
.thread > .bold { opacity: 0.36 }
.bleach { fill: #fff6e3; opacity: 0.55; pointer-events: none }
.deepest { opacity: 0.7 }
.hem, .stitches { fill: none; stroke-linejoin: round }
.hem { stroke: var(--club); stroke-width: 5 }
.stitches { stroke: #fffaf0; stroke-width: 1.3; stroke-dasharray: 5 6 }

.ghosts { fill: none; stroke-linejoin: round; pointer-events: none }
.halo { stroke: #fff; stroke-width: 9; opacity: 0.85 }
.ghost-hem { stroke: var(--club); stroke-width: 4; stroke-dasharray: 12 7 }
