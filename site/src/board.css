svg {
  --control-scale: 1;

  display: block;
  width: 100%;
  touch-action: none;
  user-select: none;
}

.queue {
  fill: #6f5a33;
  font-size: 14px;
  font-weight: 700;
  text-anchor: middle;
}

.prompt { fill: #21430f; font: italic 700 calc(24px * var(--control-scale)) var(--font-heading); text-anchor: middle; pointer-events: none }
.dragging { cursor: grabbing }
.over { touch-action: auto }
.over :global(*) { cursor: default }

/* The picture shrinks on a phone, but fingers don't. */
@media (width < 36rem) {
  svg { --control-scale: 1.7 }
}
