.editor { display: grid; gap: 0.7rem; padding: 0.75rem; border: 1px solid var(--line); border-radius: 8px; outline: none }
.fields { display: grid; grid-template-columns: minmax(0, 18rem) 4.5rem; gap: 0.6rem }
.fields label { color: var(--faint); font-size: 0.8rem }
.switches { display: flex; flex-wrap: wrap; gap: 0.4rem 1rem }
.switches label { margin: 0; color: var(--voice); font-size: 0.85rem; font-weight: 600 }
.hint { display: block }
footer { display: flex; flex-wrap: wrap; gap: 0.4rem }
