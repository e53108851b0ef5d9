.chart { position: relative; display: grid; grid-template-columns: 5rem 1fr; gap: 3px 0; padding-block: 1.3rem; font-size: 0.76rem; line-height: 1.4rem }
.who { color: var(--faded) }
.lane { position: relative; height: 1.4rem; border-radius: 4px; background: var(--paper) }

.job {
  position: absolute;
  height: 100%;
  overflow: hidden;
  border-radius: 4px;
  box-shadow: inset -1px 0 var(--cream);
  color: white;
  font-size: 0.7rem;
  text-indent: 0.3rem;
  text-overflow: ellipsis;
  white-space: nowrap;
  transition: left 0.3s, width 0.3s;
}

.job:focus-visible { z-index: 1; outline: 2px solid var(--ink) }
.hands-job { background: var(--avocado) }
.oven-job { background: var(--mustard); color: var(--ink) }
.side-job { background: var(--teal) }
.in-grace::after { content: ""; position: absolute; inset: 0; border: 2px dashed var(--ink); border-radius: inherit }
.late { background: repeating-linear-gradient(135deg, var(--tomato) 0 6px, #92231a 0 12px); color: white }

.hours { position: absolute; inset: 0 0 0 5rem; color: var(--faded); pointer-events: none }
.hours > * { position: absolute; padding: 0 0.2rem; white-space: nowrap }
.hours span { inset-block: 0 1.3rem; border-left: 1px solid #33211a22 }
.squeezed span:nth-child(even) { color: transparent }

/* A late plan squeezes the hours together, so "On air" and its line keep below their labels. */
.hours i { inset-block: 1.3rem 0; border-right: 2px solid var(--tomato) }
.hours strong { bottom: 0; padding-right: 0.35rem; color: var(--tomato); line-height: 1.2rem }

@media (max-width: 600px) {
  .hours span:nth-child(even) { color: transparent }
}

@media (forced-colors: active) {
  .job { forced-color-adjust: none; box-shadow: 0 0 0 1px CanvasText }
  .job:focus-visible { outline: 3px solid Highlight }

  /* Otherwise the hours that there's no room for would be shown. */
  .hours { forced-color-adjust: none; color: CanvasText }
  .hours span { border-left: 1px dotted GrayText }
  .hours strong { color: inherit }
}
