.picker { width: min(56rem, 100% - 1.5rem); max-width: none }
.levels { display: grid; grid-template-columns: repeat(auto-fill, minmax(min(11rem, 45%), 1fr)); gap: 1rem 0.75rem }

.level { display: grid; grid-template: auto 1fr auto / minmax(0, 1fr); align-items: start; gap: 0.25rem; padding: 0.35rem; border-radius: 0.8rem; text-align: start; white-space: normal }
.level:hover { background: var(--muted) }
.level[aria-current="true"] { box-shadow: 0 0 0 2px var(--primary) }
.facts { display: flex; flex-wrap: wrap; align-items: center; justify-content: space-between; color: var(--muted-foreground) }

svg { width: 100%; height: auto; border-radius: 0.55rem; background: #8ac05f }
.undyed { fill: #fffaf0 }
.dyed { fill: var(--club); fill-opacity: 0.35; stroke: var(--club); stroke-width: 10 }

footer { display: flex; flex-wrap: wrap; justify-content: end; gap: 0.5rem }
