.ledger { display: block }
.ledger div { display: flex; justify-content: space-between; gap: 1rem; padding: 0.45rem 0.6rem }
.ledger dt, .ledger dd { margin: 0; color: inherit; font: inherit; font-variant-numeric: tabular-nums }
.ledger .total { border-radius: var(--radius); background: var(--muted); font-weight: 600 }
