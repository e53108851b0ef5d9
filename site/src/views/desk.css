.desk {
  position: sticky;
  bottom: 0;
  z-index: 5;
  display: grid;
  gap: 0.35rem;
  padding: 0.6rem max(1rem, 50vw - 43rem) 0.7rem;
  background: var(--night);
  color: var(--cream);
}

ol { display: flex; align-items: end; height: 2.8rem; margin: 0; padding: 0; list-style: none }

ol li {
  position: relative;
  margin: 0;
  border-radius: 4px 4px 0 0;
  box-shadow: inset -1px 0 var(--night);
  transition: width 0.3s, height 0.3s;
}

.waiting { background-image: repeating-linear-gradient(135deg, transparent 0 6px, #0003 0 12px) }

.slot {
  margin-top: 2px;
  border-top: 3px solid var(--cream);
  font-size: 0.72rem;
  text-align: right;
  white-space: nowrap;
  transition: width 0.3s;
}

@media (max-width: 700px) {
  ol { height: 1.6rem }
}

@media (max-height: 480px) {
  .desk { position: static }
}
