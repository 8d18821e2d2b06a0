g { pointer-events: none }
.crowded { opacity: 0.7 }
.faint { opacity: 0.45 }
.spotlight { fill: #fff; opacity: 0.6 }
.pin { scale: var(--control-scale) }
.pin circle { stroke: #fff; stroke-width: 2 }
.pin text { fill: #fff; font-size: 14px; font-weight: 800; text-anchor: middle }
.pin-crowded circle { fill: #c2410c }
.pin-nobodys circle { fill: #3f3b4a }
