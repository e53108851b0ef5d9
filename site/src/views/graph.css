.graph { display: block; width: 100%; height: auto }
polygon { stroke: var(--night); stroke-width: 0.3; fill-opacity: 0.85; outline: none }
polygon:hover { fill-opacity: 1 }
polygon:focus-visible { stroke: white; stroke-width: 2; fill-opacity: 1 }
circle { fill: white }
text { fill: #cdb69f; font-size: 12px }
.trace { fill: none; stroke: white; stroke-width: 2.5; stroke-linejoin: round }
.grid { stroke: #ffffff1f }
.target { stroke: white; stroke-dasharray: 5 4 }
.goal { fill: white; stroke: var(--night); stroke-width: 3; paint-order: stroke }
.count { text-anchor: end }
.time { text-anchor: middle }
