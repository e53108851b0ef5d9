.courses { display: flex; flex-wrap: wrap; align-items: center; gap: 0.5rem; outline: none }
.courses :global(ul) { gap: 0.4rem; margin: 0 }
.courses :global(li) { gap: 0; padding: 0.15rem 0.2rem; border: 2px solid var(--rule); border-radius: 12px; background: var(--paper) }
.courses :global(li:has([aria-pressed="true"].name)) { border-color: var(--ink); background: white }
.course { display: flex; align-items: center }
.name { --food-width: 2.7rem; display: flex; align-items: center; gap: 0.35rem; background: none; font-weight: 700 }
.bare { --food-width: 20%; display: grid; justify-items: center; gap: 1rem; padding: 3rem 0; text-align: center }
.bare div { display: flex; justify-content: center; width: min(100%, 35rem) }

@media (max-width: 600px) {
  .name { --food-width: 1.8rem; font-size: 0.8rem }
}

@media (forced-colors: active) {
  .courses :global(.sortable-handle) { color: ButtonText }
  .name { padding-inline: 0.3rem; border: 0; border-radius: 8px }
}
