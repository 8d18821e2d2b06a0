.toolbar { display: flex; align-items: center; justify-content: space-between; gap: 0.25rem 1.25rem; min-height: 2.75rem }
.count { margin: 0; white-space: nowrap; font-variant-numeric: tabular-nums }
.count b { font-size: 1.25rem }
.tools { display: flex }

.forecast { display: flex; flex: 1; align-items: center; gap: 1.4rem; max-width: 26rem; font-weight: 600; white-space: nowrap; font-variant-numeric: tabular-nums }
.close { color: light-dark(#b92a24, #ff9185) }
.track { position: relative; flex: 1; height: 4px; margin-left: 0.75rem; border-radius: 2px; background: linear-gradient(to right, #ffc629, #9db2d1) }
.sun, .cloud { position: absolute; top: 50%; display: flex; translate: -50% -50%; font-size: 1.5rem }
.sun { left: 0; color: #d99500 }
.sun :global(svg) { fill: #ffc629 }
.cloud { color: light-dark(#4a6088, #b5c6e4); transition: left 0.25s linear }
.cloud :global(svg) { fill: light-dark(#dbe4f3, #4a6088) }

@container (width < 46rem) {
  .worded { padding-inline: 0.6rem }
  .worded span { display: none }
}

/* Side by side with no track between them, the count and the clock would read as one phrase. */
@container (width < 36rem) {
  .toolbar { display: grid; grid-template: "count tools" "forecast forecast" / 1fr auto; gap: 0.25rem 0.5rem; padding-left: 0.25rem }
  .count b { font-size: 1em }
  .tools { grid-area: tools }
  .forecast { grid-area: forecast; gap: 0.9rem; max-width: none; padding-right: 0.25rem }
  .track { margin-left: 0.5rem }
  .sun, .cloud { font-size: 1.1rem }
}
