.sliders { display: flex; flex-wrap: wrap; align-items: center; gap: 0.25rem 0.9rem }
input[type="range"] { width: 4.6rem }
.reading { min-width: 3ch; color: var(--paper); font-family: var(--mono) }
