ol { display: grid; width: 100%; margin: 0; padding: 0; font-size: 0.9rem; list-style: none }
ol li { display: grid; align-items: center; gap: 0.5rem; margin: 0 }
.ratings li { grid-template-columns: 0.8rem 1fr 4.4rem min(9.5rem, 30%); grid-template-rows: 1.8rem; row-gap: 0 }
.ratings b { font-variant-numeric: tabular-nums; text-align: right }
.track { height: 1.1rem; border-radius: 4px; background: #33211a10 }
.track i { display: block; height: 100%; border-radius: 4px; background: var(--orange) }
.served { --food-width: 20%; display: flex }
.commission { --rosette-height: 1.3rem; display: flex; grid-column: 2 / -1; align-items: center; gap: 0.3rem; margin-top: -0.3rem; color: var(--faded); font-size: 0.78rem }
.ladder li { grid-template-columns: 1fr 1.2fr 1fr; padding: 0.35rem 0.6rem; border-radius: 8px }
.ladder li > :last-child { text-align: right }
.current { background: var(--teal); color: white }

@media (forced-colors: active) {
  .track i { background: CanvasText }
  .current { outline: 2px solid Highlight }
}
