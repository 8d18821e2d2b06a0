.ledger { display: grid; gap: 3px; margin: 0; padding: 0; list-style: none }

li {
  display: grid;
  grid-template-columns: auto minmax(0, 1fr) auto;
  align-items: center;
  gap: 0.6rem;
  margin: 0;
  padding: 0.3rem 0.6rem;
  border-radius: 0.55rem;
  background: var(--paper);
  line-height: 1.25;
}

li:hover { box-shadow: 0 0 0 1px var(--input) }

.who { display: grid; overflow-wrap: anywhere }
b { font-weight: 600 }
small { color: var(--muted-foreground) }

.dots { display: flex; gap: 2px }
.dots i { width: 0.6rem; height: 0.6rem; border-radius: 50%; background: #8883; scale: 0.55 }
.dots .member { background: var(--club); scale: 1 }

.verdict {
  display: flex;
  align-items: center;
  gap: 0.2rem;
  padding: 0.15rem 0.5rem;
  border-radius: 1rem;
  font-size: 0.75rem;
  font-weight: 700;
}

.is-roomy .verdict { color: light-dark(#2c7a2a, #8fd67f) }
.is-crowded .verdict { background: #c2410c; color: #fff }
.is-missing .verdict { background: #ead9b4; color: #5c4820 }
.is-nobodys .verdict { background: #4d4859; color: #fff }
