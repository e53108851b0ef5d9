.review { display: grid; grid-template-columns: minmax(0, 1.15fr) minmax(0, 1fr); align-content: start; gap: 1rem; padding: 1.3rem max(1rem, 50vw - 36rem) }
.column { display: flex; flex-direction: column; gap: 1rem }
.promoted { border: 2px solid #dc9f12; background: #fdeebd }
.new-dishes { display: flex; justify-content: space-around }
figure { --food-width: min(5.5rem, 19vw); display: grid; align-content: start; justify-items: center; margin: 0; text-align: center }
figcaption { margin: 0; color: inherit; font-size: 0.8rem }

@media (max-width: 900px) {
  .review { grid-template-columns: minmax(0, 1fr); padding: 0.6rem }
}
