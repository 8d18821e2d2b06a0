.sky, .bunting { pointer-events: none }
.clouds { fill: #1e2f52; opacity: 0.13; transition: translate 0.25s linear }
.rain { animation: arrive 1s }
.rain rect { fill: #27395e; opacity: 0.1 }
.rain path { stroke: #eef6ff; stroke-width: 1.8; stroke-linecap: round; opacity: 0.75; animation: fall 1.1s linear infinite }

.bunting { animation: unfurl 0.7s cubic-bezier(0.2, 1.4, 0.5, 1) }
.string { fill: none; stroke: #fffaf0; stroke-width: 2.5 }
.flag { fill: var(--club); stroke: #fffaf0; stroke-width: 2; stroke-linejoin: round; animation: flutter 1.3s ease-in-out infinite alternate }

@keyframes arrive { from { opacity: 0 } }
@keyframes fall { to { translate: 0 calc(1px * var(--picture-height)) } }
@keyframes unfurl { from { translate: 0 -80px } }
@keyframes flutter { from { transform: skewX(-7deg) } to { transform: skewX(7deg) } }

@media (prefers-reduced-motion: reduce) {
  .rain, .rain path, .bunting, .flag { animation: none }
}
