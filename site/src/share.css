label { flex-basis: 100% }
textarea { field-sizing: fixed; resize: none; font-size: 0.85rem; word-break: break-all }
