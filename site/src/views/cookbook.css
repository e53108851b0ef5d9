.cookbook { width: min(64rem, 100vw - 1rem); max-width: none; background: var(--paper) }
header { display: flex; align-items: start; justify-content: space-between; gap: 1rem }
.dishes { display: grid; grid-template-columns: repeat(auto-fill, minmax(min(10.5rem, 45%), 1fr)); gap: 0.6rem }

.dish {
  --food-width: 6.2rem;
  display: flex;
  flex-direction: column;
  align-items: center;
  justify-content: start;
  gap: 0.15rem;
  padding: 0.5rem;
  border: 2px solid var(--rule);
  border-radius: 14px;
  background: var(--cream);
  text-align: center;
  transition: translate 0.15s;
}

.dish:hover:enabled { border-color: var(--orange); translate: 0 -2px }
.dish:disabled { border-style: dashed; background: none; opacity: 1 }
.locked :global(.food) { filter: grayscale(1); opacity: 0.4 }
.facts { display: grid; gap: 0.1rem }
small { color: var(--faded); font-size: 0.76rem }
.tags { display: flex; flex-wrap: wrap; justify-content: center; gap: 0.2rem }
.tags small { padding: 0 0.45rem; border-radius: 1rem; background: var(--paper) }
.tags .shared { background: var(--avocado); color: white }
.tags .stale { background: var(--tomato); color: white }
.counts { justify-self: center; padding: 0 0.45rem; border-radius: 0.6rem; background: var(--mustard); color: var(--ink); font-weight: 700 }

@media (forced-colors: active) {
  .tags small, .counts { border: 1px solid }
}
