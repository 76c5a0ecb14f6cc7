svg { position: absolute; inset: 0; z-index: 1; width: 100%; height: 100%; overflow: visible; pointer-events: none }
.wire { fill: none; stroke: var(--paper); stroke-width: 2; stroke-linecap: round; vector-effect: non-scaling-stroke }
.heard { stroke-dasharray: 0.5 5; opacity: 0.7 }
.circle { stroke: var(--no) }

/* An edge in the background's color keeps a wire in sight where it crosses a filled pad. */
@media (forced-colors: active) {
  svg { filter: drop-shadow(1px 1px Canvas) drop-shadow(-1px -1px Canvas) }
  .wire { stroke: Highlight; stroke-width: 3 }
  .heard { stroke-dasharray: 0.5 7; opacity: 1 }
}
