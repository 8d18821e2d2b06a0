svg {
  display: block;
  width: 100%;
  touch-action: none;
  user-select: none;
}

.queue {
  fill: #6f5a33;
  font-size: 14px;
  font-weight: 700;
  text-anchor: middle;
}
