main { display: flex; flex-direction: column }

.office {
  display: grid;
  flex: 1;
  grid-template-columns: minmax(0, 1.1fr) minmax(0, 1fr);
  align-content: start;
  align-items: start;
  gap: 0.8rem 1rem;
  padding: 0.8rem max(1rem, 50vw - 43rem) 1rem;
}

.director { display: flex; grid-column: 1 / -1; align-items: center; gap: 0.7rem; font-size: 1rem }
.director strong { display: flex; align-items: center; gap: 0.35rem; padding: 0.2rem 0.7rem; border-radius: 1rem; background: var(--teal); color: white; font-size: 0.85rem }
.department { display: flex; flex-direction: column; gap: 0.7rem; margin: 0; padding: 0 }

@media (max-width: 900px) {
  .office { grid-template-columns: minmax(0, 1fr); padding-inline: 0.5rem }
  .director { min-height: 3.6rem; font-size: 0.85rem; line-height: 1.3 }
}

@media (max-width: 600px) {
  .panel :global([role="tablist"]) { justify-content: space-between; gap: 0.3rem }
  .panel :global([role="tab"]) { font-size: 0.8rem }
}
