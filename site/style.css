@import "stet/look";

@palette { color: #c2410c; gray: warm }

/* The colors of a television kitchen in about 1975. */
:root {
  --ink: #33211a;
  --faded: #735a4b;
  --paper: #f8eedb;
  --cream: #fffaf0;
  --rule: #e2d0ae;
  --orange: #d9601f;
  --mustard: #f0b429;
  --avocado: #5f7f2a;
  --teal: #1f7a78;
  --tomato: #bf3222;
  --night: #271a15;
  --font-heading: "Cooper Black", "Bookman Old Style", Georgia, "DejaVu Serif", serif;
  --font-sans: "Avenir Next", "Segoe UI", "Helvetica Neue", Arial, sans-serif;
  --radius: 10px;
  scroll-padding-bottom: 14rem;
}

/* That padding keeps the focus clear of the desk, which the running order is on. */
:root:has(#order:focus-within) { scroll-padding-bottom: 0 }

body, .game { background: var(--paper); color: var(--ink) }
h1, h2, h3, p { margin: 0 }
h1, h2, h3 { font-family: var(--font-heading); font-weight: 700 }
h2 { font-size: 1.25rem }
h3 { font-size: 1rem }

.panel {
  display: flex;
  flex-direction: column;
  gap: 0.8rem;
  min-width: 0;
  padding: 1rem 1.1rem;
  border: 1px solid var(--rule);
  border-radius: 16px;
  background: var(--cream);
  color: var(--ink);
}

.game { display: flex; flex-direction: column; min-height: 100dvh }
.game > main { flex: 1; outline: none }

/* The first and last screens have the television beside some words. */
.spread { display: grid; grid-template-columns: minmax(0, 1.35fr) minmax(0, 1fr); align-content: center; align-items: center; gap: 1.5rem 3rem; padding: 1.5rem max(1rem, 50vw - 38rem) }
.spread > section { display: grid; justify-items: start; gap: 1rem; font-size: 1.05rem }
.spread h2 { font-size: clamp(1.6rem, 3.2vw, 2.5rem); line-height: 1.12 }

@media (max-width: 900px) {
  .spread { grid-template-columns: minmax(0, 1fr); align-content: start }
}

.monitor { display: grid; gap: 0.8rem; padding: 1rem; border-radius: 16px; background: var(--night); color: var(--cream) }
.meters { display: flex; justify-content: space-between; gap: 0.8rem; margin: 0 }
.meters dt { color: #cdb69f; font-size: 0.7rem; letter-spacing: 0.08em; text-transform: uppercase }
.meters dd { margin: 0; color: var(--mustard); font-size: clamp(1.2rem, 2.2vw, 1.8rem); font-weight: 700; font-variant-numeric: tabular-nums; line-height: 1.1 }

/* The one big button on each screen. */
button.cue {
  min-height: 2.7rem;
  padding-inline: 1.4rem;
  border-radius: 2rem;
  background: #d23a22;
  box-shadow: 0 3px #80200f;
  color: white;
  font-size: 1.05rem;
  font-weight: 700;
}

button.cue:hover:not(:disabled, [aria-disabled="true"]) { background: #e0452b }
button.cue:is(:disabled, [aria-disabled="true"]) { background: #5a4438; box-shadow: none; color: #cdb69f; opacity: 1 }

.note { color: var(--faded); font-size: 0.85rem }

@media (max-width: 600px) {
  .panel { padding: 0.8rem 0.6rem }
}

@media (prefers-reduced-motion: reduce) {
  * { animation: none !important; transition: none !important }
}

/* A contrast theme replaces every color, except in a pressed button, which the look paints itself.
   The views' own colors must never be mixed into that. Only the charts keep theirs. */
@media (forced-colors: active) {
  button[aria-pressed="true"] { border-color: ButtonText !important; background: Highlight !important; color: HighlightText !important }
  button[aria-pressed="true"] * { background: none !important; color: inherit !important }
  button[aria-disabled="true"] { border-color: GrayText !important; color: GrayText !important }
  .monitor { border: 1px solid }
}

/* Drawings have a felt-pen outline, and a few of their parts move. */
.food { display: block; flex: none; width: var(--food-width, 4rem); height: auto }
.inked { fill: none; stroke: var(--ink); stroke-width: 2.5; stroke-linecap: round; stroke-linejoin: round }
.steam { stroke: #b8a794; animation: steam 2s ease-in-out infinite }
.flicker { transform-box: fill-box; transform-origin: bottom; animation: flicker 0.35s ease-in-out infinite alternate }

@keyframes steam { 0%, 100% { opacity: 0.2 } 50% { opacity: 1 } }
@keyframes flicker { to { transform: scale(0.94, 0.86) skewX(3deg) } }
