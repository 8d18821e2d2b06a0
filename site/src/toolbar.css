.toolbar { display: flex; align-items: center; justify-content: space-between; gap: 0.25rem 1.25rem; min-height: 2.75rem }
.count { margin: 0; white-space: nowrap; font-variant-numeric: tabular-nums }
.count b { font-size: 1.25rem }
.tools { display: flex }
