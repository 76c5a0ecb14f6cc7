.mark { display: inline-flex; flex: none; font: 700 0.72rem/1 var(--mono); letter-spacing: -0.04em }
.mark :global(svg) { width: 12px; height: 12px; stroke-width: 2.75 }
