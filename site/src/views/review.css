.review { display: grid; grid-template-columns: minmax(0, 1.15fr) minmax(0, 1fr); align-content: start; gap: 1rem; padding: 1.3rem max(1rem, 50vw - 36rem) }
.column { display: flex; flex-direction: column; gap: 1rem }
.promoted { border: 2px solid #dc9f12; background: #fdeebd }
.outcome { flex-direction: row; align-items: center }
.outcome div { display: grid; gap: 0.4rem }
.new-dishes { display: flex; justify-content: space-around }
figure { --food-width: min(5.5rem, 19vw); display: grid; align-content: start; justify-items: center; margin: 0; text-align: center }
figcaption { margin: 0; color: inherit; font-size: 0.8rem }

.postbag { display: flex; flex-wrap: wrap; grid-column: 1 / -1; justify-content: center; gap: 1.2rem; padding: 0.8rem 0.3rem }

blockquote {
  --stamp: var(--tomato);
  position: relative;
  display: grid;
  flex: 0 1 21rem;
  align-content: space-between;
  gap: 0.6rem;
  margin: 0;
  padding: 1rem 4rem 0.9rem 1.1rem;
  border: 0;
  background: white;
  box-shadow: 0 3px 10px #33211a30;
  color: #23386b;
  font: italic 1.05rem / 1.35 Georgia, "DejaVu Serif", serif;
  rotate: -1.2deg;
}

/* Each postcard has a stamp. */
blockquote::after { content: ""; position: absolute; top: 0.7rem; right: 0.7rem; width: 2.2rem; height: 2.7rem; border: 4px dotted white; background: var(--stamp) }
blockquote:nth-child(even) { rotate: 1.4deg }
.praise { --stamp: var(--avocado) }
footer { color: var(--faded); font-size: 0.8rem }

@media (max-width: 900px) {
  .review { grid-template-columns: minmax(0, 1fr); padding: 0.6rem }
}

/* A stamp's color tells praise from a complaint. */
@media (forced-colors: active) {
  blockquote { border: 1px solid }
  blockquote::after { forced-color-adjust: none; border-color: Canvas }
}
