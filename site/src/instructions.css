.instructions { width: min(34rem, 100% - 1.5rem) }
h2 { outline: none }
.legend { display: grid; gap: 0.5rem; padding: 0; list-style: none }
.legend li { display: flex; align-items: center; gap: 0.6rem; margin: 0 }
.legend b { display: grid; flex: none; place-items: center; width: 1.75rem; height: 1.75rem; border-radius: 50%; color: #fff }
.crowded { background: #c2410c }
.nobodys { background: #4d4859 }
footer { display: flex; justify-content: end }
