main { display: flex; flex-direction: column; min-height: calc(100dvh - 4.2rem); outline: none }

.office {
  display: grid;
  flex: 1;
  grid-template-columns: minmax(0, 1.1fr) minmax(0, 1fr);
  align-content: start;
  align-items: start;
  gap: 0.8rem 1rem;
  padding: 0.8rem max(1rem, 50vw - 43rem) 1rem;
}

@media (max-width: 900px) {
  .office { grid-template-columns: minmax(0, 1fr); padding-inline: 0.5rem }
}
