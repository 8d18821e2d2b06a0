svg {
  --control-scale: 1;

  display: block;
  width: 100%;
  touch-action: none;
  user-select: none;
}

.queue {
  fill: #6f5a33;
  font-size: 14px;
  font-weight: 700;
  text-anchor: middle;
}

.dragging { cursor: grabbing }

/* The picture shrinks on a phone, but fingers don't. */
@media (width < 36rem) {
  svg { --control-scale: 1.7 }
}
