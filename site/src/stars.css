.stars, .star { display: inline-flex }
.star { color: light-dark(#b3a688, #756c59) }
.lit { color: #d99500 }
.lit :global(svg) { fill: #ffc629 }

.goals { display: flex; flex-wrap: wrap; justify-content: space-between; gap: 0.25rem 0.5rem; margin: 0; padding: 0; list-style: none; font-size: 0.8rem }
.goals li { display: flex; align-items: center; gap: 0.2rem; margin: 0; color: var(--muted-foreground) }
.goals .met { color: inherit }
.lost { text-decoration: line-through }
.helped { margin: -0.4rem 0 0; font-size: 0.8rem }
