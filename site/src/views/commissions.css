.commissions { display: grid; grid-column: 1 / -1; gap: 0.4rem; padding: 0.55rem 0.7rem 0.7rem; border: 2px solid #dc9f12; border-radius: 16px; background: #fdeebd }
header { display: flex; flex-wrap: wrap; align-items: baseline; gap: 0.1rem 0.8rem; padding-inline: 0.3rem }
#trailer { display: flex; flex: 1 1 100%; align-items: center; gap: 0.4rem; color: #17615f; font-size: 0.9rem; font-weight: 700 }
.cards { display: grid; grid-template-columns: repeat(3, minmax(0, 1fr)); gap: 0.5rem }

.commission { display: grid; grid-template: auto 1fr / 1fr auto; align-items: start; gap: 0.1rem 0.4rem; padding: 0.45rem 0.7rem; border: 2px solid var(--rule); border-radius: 12px; background: var(--cream); line-height: 1.3; text-align: left }
.commission:hover { border-color: var(--orange) }
.commission[aria-pressed="true"] { border-color: var(--avocado); background: #f1f6df }
strong { font-family: var(--font-heading); font-size: 1.05rem }
small { display: flex; align-items: center; gap: 0.2rem; padding: 0.1rem 0.6rem; border-radius: 1rem; background: var(--ink); color: var(--cream); font-size: 0.76rem; white-space: nowrap }
[aria-pressed="true"] small { background: var(--avocado); color: white }
.terms { display: grid; grid-column: 1 / -1; align-content: space-between; height: 100%; font-size: 0.88rem }
.sums { display: flex; flex-wrap: wrap; gap: 0 1rem; color: var(--faded) }
.sums b { color: var(--ink) }

@media (max-width: 900px) {
  .commissions { padding-inline: 0.4rem }
  .cards { grid-template-columns: minmax(0, 1fr); gap: 0.3rem }
  .commission { padding: 0.3rem 0.5rem }
  strong { font-size: 0.9rem }
  .terms, #trailer { font-size: 0.8rem }
}
