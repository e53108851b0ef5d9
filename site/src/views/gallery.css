.gallery {
  --margin: max(1rem, 50vw - 43rem);
  display: grid;
  grid-template-columns: minmax(0, 1.5fr) minmax(0, 1fr);
  grid-template-rows: auto 1fr;
  align-items: start;
  gap: 1.2rem;
  padding: 1.5rem var(--margin) 0;
  background: #3a2820;
  color: var(--cream);
}

.outside { grid-column: 1 / -1; align-self: end; margin-inline: calc(-1 * var(--margin)) }
.floor { display: grid; gap: 0.8rem; justify-self: center; width: min(100%, max(22rem, (100dvh - 13rem) * 1.6)) }
.paused :global(*) { animation-play-state: paused !important }
.transport { display: flex; flex-wrap: wrap; justify-content: center; align-items: center; gap: 0.5rem }
.transport button:not(.cue) { min-width: 5.6rem; background: #ffffff1c; color: var(--cream) }
.transport button[aria-pressed="true"]:not(.cue) { background: var(--cream); color: var(--ink) }
.cue small { color: inherit; font-weight: 400 }
.hint { color: #d9c5b0; font-size: 0.85rem; text-align: center }

.cues { min-height: 7.6rem; margin: 0; padding: 0; color: #cdb69f; font-variant-numeric: tabular-nums; list-style: none }
.cues li { display: flex; gap: 0.8rem; margin: 0; padding: 0.25rem 0.6rem; border-radius: 6px }
.cues li:first-child { background: #ffffff1c; color: white; font-weight: 700 }
.cues span { flex: 1 }
.cues b { color: var(--mustard) }

@media (max-width: 900px) {
  .gallery { --margin: 0.6rem; grid-template-columns: minmax(0, 1fr); padding-top: 0.6rem }
}
