svg { display: block; width: 100%; touch-action: none; user-select: none }
.dragging { cursor: grabbing }
.over { touch-action: auto }
.over :global(*) { cursor: default }

text { text-anchor: middle; pointer-events: none }
.queue { fill: #5c4820; font-size: calc(14px * var(--control-scale)); font-weight: 700 }
.prompt { fill: #21430f; font: italic 700 calc(24px * var(--control-scale)) var(--font-heading) }
