.graph { display: block; width: 100%; height: auto }
polygon { stroke: var(--night); stroke-width: 0.3; fill-opacity: 0.85; outline: none }
polygon:hover { fill-opacity: 1 }
polygon:focus-visible { stroke: white; stroke-width: 2; fill-opacity: 1 }

/* What's drawn over the scenes lets a pointer or a finger through to them. */
.trace, .target, .goal, .next-slot, .level, circle { pointer-events: none }
circle { fill: white }
text { fill: #cdb69f; font-size: 12px }
.trace { fill: none; stroke: white; stroke-width: 2.5; stroke-linejoin: round }
.grid { stroke: #ffffff1f }
.target { stroke: white; stroke-dasharray: 5 4 }
.goal { fill: white; stroke: var(--night); stroke-width: 3; paint-order: stroke }
.next-slot path { fill: none; stroke: white }
.count { text-anchor: end }
.time { text-anchor: middle }
.level path { stroke: currentColor; stroke-width: 2; filter: drop-shadow(0 1px var(--night)) }
.level text { fill: currentColor; stroke: var(--night); stroke-width: 4; stroke-linejoin: round; paint-order: stroke; font-size: 14px; font-weight: 700; text-anchor: end }
.average { color: #9fe0f5 }
.rosette { color: #fbd04a }
.rosette path { stroke-dasharray: 9 4 }

@media (max-width: 500px) {
  .level text { font-size: 19px }
  .next-slot text { font-size: 17px }
}

/* A contrast theme doesn't recolor a drawing, so this one keeps the dark that it's drawn for. */
@media (forced-colors: active) {
  .graph { forced-color-adjust: none; border-radius: 8px; background: var(--night) }
  .graph:focus-visible { outline-color: Highlight }
}
