svg { position: absolute; inset: 0; z-index: 1; width: 100%; height: 100%; overflow: visible; pointer-events: none }
.wire { fill: none; stroke: var(--paper); stroke-width: 2; stroke-linecap: round; vector-effect: non-scaling-stroke }
.heard { stroke-dasharray: 0.5 5; opacity: 0.7 }
.circle { stroke: var(--no) }
