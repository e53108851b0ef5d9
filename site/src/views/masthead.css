header {
  display: flex;
  flex-wrap: wrap;
  align-items: center;
  gap: 0.3rem 1.5rem;
  padding: 0.55rem max(1rem, 50vw - 43rem) calc(0.55rem + 12px);
  background:
    linear-gradient(var(--tomato) 4px, var(--orange) 0 8px, var(--mustard) 0) bottom / 100% 12px no-repeat,
    var(--night);
  color: var(--cream);
}

h1 { margin-right: auto; font-size: clamp(1.15rem, 3.5vw, 1.7rem) }
button { background: none; color: var(--cream) }
button:hover { background: #ffffff26 }
em { color: var(--mustard) }
dl { display: flex; gap: 1.6rem; margin: 0 }
dt { color: #cdb69f; font-size: 0.68rem; letter-spacing: 0.08em; text-transform: uppercase }
dd { margin: 0; font-weight: 700; line-height: 1.2 }

@media (max-width: 760px) {
  header { column-gap: 0.3rem }
  dl { order: 1; justify-content: space-between; gap: 0.4rem; width: 100%; font-size: 0.8rem }
  dt { font-size: 0.6rem; letter-spacing: 0.02em }
}
