.kit { display: flex; flex-wrap: wrap; gap: 0.5rem }
.stepper { display: flex; flex: 1 1 15rem; align-items: center; gap: 0.4rem; padding: 0.4rem 0.6rem; border-radius: 12px; background: var(--paper) }
.stepper > :global(svg) { width: 1.7rem; height: 1.7rem; color: var(--orange) }
.stepper p { display: grid; flex: 1; line-height: 1.2 }
.stepper small { color: var(--faded) }
.stepper button:not([aria-disabled="true"]) { background: var(--ink); color: var(--cream) }

.bare { display: grid; place-items: center; height: 6rem; border-bottom: 6px solid #c08a4e; text-align: center }
.shelf { display: grid; grid-template-columns: repeat(auto-fill, minmax(5rem, 1fr)); min-height: 6rem; margin: 0; padding: 0; list-style: none }
.shelf li { --food-width: 4.5rem; display: flex; flex-direction: column; align-items: center; margin: 0 }
.shelf li > :global(svg) { animation: arrive 0.35s ease-out }
.shelf span { align-self: stretch; margin-top: -2px; padding: 0.15rem 0.2rem; border-top: 6px solid #c08a4e; font-size: 0.74rem; line-height: 1.15; text-align: center }
.shelf b { display: block }
.shelf strong { color: #8f5b00 }
.late > :global(svg) { opacity: 0.35 }
.late strong { color: var(--tomato) }

@keyframes arrive { from { translate: 0 -1.2rem; opacity: 0 } }
