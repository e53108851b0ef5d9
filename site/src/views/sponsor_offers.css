.offer { display: flex; align-items: center; justify-content: space-between; gap: 1rem; padding: 0.6rem 0.8rem; border: 2px solid var(--rule); border-radius: 12px; background: var(--paper); text-align: left }
.offer:hover:enabled { border-color: var(--orange) }
.offer[aria-pressed="true"] { border-color: var(--avocado); background: #f1f6df }
.offer:disabled { border-style: dashed; background: none; color: var(--faded); opacity: 1 }
span { display: grid }
strong { font-family: var(--font-heading); font-size: 1.05rem }
small { color: var(--faded) }
.worth { text-align: right; white-space: nowrap }
