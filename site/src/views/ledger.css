.ledger { display: grid; grid-template-columns: 1fr; gap: 0.2rem; margin: 0; font-variant-numeric: tabular-nums }
div { display: flex; justify-content: space-between; gap: 1rem }
dt, dd { margin: 0; color: inherit; font: inherit }
.total { padding-top: 0.3rem; border-top: 3px double var(--ink); font-weight: 700 }
