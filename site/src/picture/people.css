.guest { transition: translate 0.45s cubic-bezier(0.3, 0, 0.2, 1), opacity 0.2s }
.seated { cursor: grab }
.dimmed { opacity: 0.3 }
.body { fill: #fffdf7; stroke: #3a2e2259; stroke-width: 1 }
.scarf { fill: none; stroke: var(--club); stroke-width: 6; rotate: 90deg }
.head { fill: var(--skin) }
.hair { fill: var(--hair) }
.eyes, .mouth { fill: none; stroke: #2b1c14; stroke-linecap: round }
.eyes { stroke-width: 2.6 }
.mouth { stroke-width: 1.5 }

.bubble { pointer-events: none; fill: #fff; font-size: 16px; font-weight: 600 }
.bubble rect { fill: #2f2a24 }

.skin-0 { --skin: #f7d3b5 }
.skin-1 { --skin: #c68a5c }
.skin-2 { --skin: #ecb98d }
.skin-3 { --skin: #a06a45 }
.skin-4 { --skin: #fbdfc9 }
.hair-0 { --hair: #5a3522 }
.hair-1 { --hair: #e0b250 }
.hair-2 { --hair: #241a17 }
.hair-3 { --hair: #2e2421 }
.hair-4 { --hair: #b9b5b0 }
.hair-5 { --hair: #3d291d }
.hair-6 { --hair: #a9481f }

@media (prefers-reduced-motion: reduce) {
  .guest { transition: none }
}
