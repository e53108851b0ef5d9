.desk {
  position: sticky;
  bottom: 0;
  z-index: 5;
  display: grid;
  gap: 0.35rem;
  padding: 0.6rem max(1rem, 50vw - 43rem) 0.7rem;
  background: var(--night);
  color: var(--cream);
}

.order { --bars-height: 2.8rem; min-width: 0 }

/* A dish that's too short for its name still has room for its picture. */
.names { --food-width: 1.5rem; display: flex; height: 1.2rem; font-size: 0.75rem; line-height: 1.2rem }
.names i { flex: none; transition: width 0.3s }
.names span { display: flex; align-items: center; gap: 0.2rem; min-width: calc(var(--food-width) + 3px); padding-left: 3px; box-shadow: inset 2px 0 var(--cream); transition: width 0.3s }
.names b { overflow: hidden; text-overflow: ellipsis; white-space: nowrap }

/* A line rises from each dish's first bar to its name. */
.begins::before { content: ""; position: absolute; bottom: 0; left: 0; height: var(--bars-height); border-left: 2px solid var(--cream); pointer-events: none }

ol { display: flex; align-items: end; height: var(--bars-height); margin: 0; padding: 0; list-style: none }

ol li {
  position: relative;
  margin: 0;
  border-radius: 4px 4px 0 0;
  box-shadow: inset -1px 0 var(--night);
  transition: width 0.3s, height 0.3s;
}

ol li:focus-visible { z-index: 1; outline: 2px solid var(--cream) }
.waiting { background-image: repeating-linear-gradient(135deg, transparent 0 6px, #0003 0 12px) }

.slot {
  margin-top: 2px;
  border-top: 3px solid var(--cream);
  font-size: 0.72rem;
  text-align: right;
  white-space: nowrap;
  transition: width 0.3s;
}

.controls { display: flex; flex-wrap: wrap; align-items: center; justify-content: space-between; gap: 0.4rem 1.5rem }
.checks { display: flex; gap: 0.5rem; margin: 0 }
.checks div { min-width: 9.5rem; padding-inline: 0.6rem 0.3rem; border-left: 3px solid; line-height: 1.25 }
.checks dt { display: flex; align-items: center; gap: 0.3rem; color: inherit; font-size: 0.7rem; letter-spacing: 0.08em; text-transform: uppercase }
.checks dd { margin: 0; font-size: 1.1rem; font-weight: 700 }
.good { color: #b5d66b }
.doubtful { color: var(--mustard) }
.failing { color: #ff8d78 }

.desk :global(.legend) { flex: 1 1 0; justify-content: center }

@media (max-width: 1200px) {
  .desk :global(.legend) { display: none }
}

@media (max-width: 1050px) {
  .checks div { min-width: 7.5rem }
  .checks dd { font-size: 0.9rem }
}

@media (max-width: 700px) {
  .controls > * { flex: 1 1 100% }
  .checks div { flex: 1 1 auto; min-width: 0; padding-inline: 0.4rem 0 }
  .checks dd { font-size: 0.8rem }
  .order { --bars-height: 1.6rem }
  .names { --food-width: 1.25rem; font-size: 0.65rem }
  .names span { gap: 0.1rem }
}

/* On a phone, the checks go two to a row. */
@media (max-width: 560px) {
  .checks { display: grid; grid-template-columns: 1fr 1fr; gap: 0.25rem 0.5rem }
  .checks div { line-height: 1.15 }
  .checks dt { font-size: 0.62rem; line-height: inherit }
}

@media (max-height: 480px) {
  .desk { position: static }
}

/* A bar's color is its kind, so the bars keep their own colors and the dark behind them. */
@media (forced-colors: active) {
  .desk { border-top: 1px solid }
  .names span { padding-left: 1px; border-left: 2px solid }
  ol { forced-color-adjust: none; background: var(--night) }
  ol:focus-visible { outline-color: Highlight }
}
