svg { width: 1.2rem; height: 1.2rem; fill: none; stroke: currentColor; stroke-width: 1.8; stroke-linejoin: round }
label { flex-basis: 100% }
textarea { field-sizing: fixed; resize: none; font-size: 0.85rem; word-break: break-all }
