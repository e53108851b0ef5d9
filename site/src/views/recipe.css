header { display: flex; flex-wrap: wrap; align-items: baseline; justify-content: space-between; gap: 0 1rem; margin-bottom: 0.6rem }
.tree { min-width: 0 }
.branch { display: flex; flex: 1 1 0; flex-direction: column; justify-content: end; min-width: 0 }
.inputs { display: flex; gap: 0.5rem }

.step {
  --edge: #a9c06c;
  position: relative;
  container-type: inline-size;
  margin-bottom: 11px;
  border: 2px solid var(--edge);
  border-radius: 10px;
  background: #f1f6df;
  line-height: 1.25;
  transition: background-color 0.15s;
}

/* An arrow points from each step to the one that it feeds. */
.step::after {
  content: "";
  position: absolute;
  top: calc(100% + 2px);
  left: calc(50% - 8px);
  border: 8px solid transparent;
  border-top-color: var(--edge);
  border-bottom: 0;
}

.step:hover { box-shadow: 0 2px 8px #33211a33 }
.step.dull { --edge: #c9b8a4; background: #f1eae0 }
.step.wait { --edge: #e07a66; background: #fde4dc }
.step.skipped { --edge: #c9b8a4; border-style: dashed; background: none }
.step.revealed { --edge: #dc9f12; border-style: solid; background: #fdeebd }
.skipped strong, .skipped .length { color: var(--faded); font-weight: 400; text-decoration: line-through }

/* A card keeps its height when it's skipped, so that nothing moves under the pointer. */
.cut { display: flex; flex-direction: column; align-items: start; gap: 0.2rem; width: 100%; min-height: 3rem; padding: 0.25rem 0.6rem; background: none; text-align: left; cursor: pointer }
.pace, .step > .length { position: absolute; right: 0.35rem; bottom: 0.15rem }
.step > .length { bottom: 0.4rem; pointer-events: none }
.revealed > .length { display: none }
.cut small { color: var(--faded); font-size: 0.8rem }
.cut b { color: var(--ink) }
.wait:not(.skipped) :is(small, .length) { color: var(--tomato) }

.pace { display: flex; align-items: center }
.length { min-width: 2.9rem; font-weight: 700; font-variant-numeric: tabular-nums; line-height: 1.05; text-align: center }
.length small { display: block; color: var(--faded); font-size: 0.62rem; font-weight: 400 }
.pace button { width: 1.5rem; height: 1.5rem; border-radius: 50%; background: #33211a14; text-align: center }
.pace button:hover:not([aria-disabled="true"]) { background: var(--ink); color: var(--cream) }
.pace button[aria-disabled="true"] { opacity: 0.3 }

.serving {
  display: flex;
  flex-wrap: wrap;
  justify-content: space-between;
  gap: 0 0.6rem;
  padding: 0.55rem 0.8rem;
  border-radius: 10px;
  background: var(--teal);
  color: white;
}

/* In a narrow card, the pace has a line of its own. */
@container (max-width: 11.7rem) {
  .cut { min-height: 4.3rem; padding-bottom: 1.7rem }
  .revealed .cut { padding-bottom: 0.25rem }
}

/* In the narrowest, the buttons keep to the card's edges, and the time has what's left. */
@container (max-width: 6.6rem) {
  .pace { inset-inline: 1px }
  .pace button { flex: none }
  .pace .length { display: grid; flex: 1; justify-content: center; min-width: 0 }
  .length small { font-size: 0.55rem }
}

@media (max-width: 600px) {
  .inputs { gap: 0.25rem }
  .step { font-size: 0.78rem }
  .cut { padding-inline: 0.3rem }
  .cut small { font-size: 0.72rem }
  .serving { padding-inline: 0.4rem; font-size: 0.72rem }
}

@media (forced-colors: active) {
  .cut { border: 0; border-radius: 8px }
  .skipped .length { forced-color-adjust: none; color: HighlightText }
  .step::after { forced-color-adjust: none; border-top-color: CanvasText }
  .serving { border: 2px solid }

  /* The director calls them the red waits. */
  .wait:not(.skipped) { forced-color-adjust: none; border-color: #e8573f; background: none }
  .wait:not(.skipped) > * { forced-color-adjust: auto }
}
