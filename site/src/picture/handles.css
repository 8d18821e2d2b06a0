.bounds { pointer-events: none; fill: none; stroke: #fff; stroke-width: 1.5; stroke-dasharray: 2 5; stroke-linecap: round }
.stretcher, .knob { scale: var(--control-scale) }
.stretcher, .knob circle { fill: #fff; stroke: var(--club-dark) }
.knob { cursor: alias }
.knob path { fill: none; stroke: var(--club-dark); stroke-width: 2.4; stroke-linecap: round; stroke-linejoin: round }
.cursor-0 { cursor: ew-resize }
.cursor-1 { cursor: nwse-resize }
.cursor-2 { cursor: ns-resize }
.cursor-3 { cursor: nesw-resize }
