.ticks { display: flex; flex-wrap: wrap; grid-column: 2 / -1; gap: 0.3rem 0.9rem }
label { min-width: 0; margin: 0; font-size: 0.85rem }
