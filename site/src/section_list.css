.sections { outline: none }
.add { margin-inline-start: auto }

/* The columns don't follow the names, so a new name moves nothing from under the pointer. */
.sections :global(ul) { display: grid; grid-template-columns: repeat(auto-fill, minmax(10.2rem, 1fr)); gap: 0.4rem }
.sections :global(li) { min-width: 0; gap: 0.15rem; padding: 0.2rem }
.sections :global(li:has([aria-current="true"])) { border-color: var(--gold); background: var(--well) }

.chip { display: flex; flex: 1; align-items: center; min-width: 0 }
.jump { display: grid; flex: 1; justify-content: start; gap: 0; min-width: 0; font-size: 0.85rem; line-height: 1.25; overflow-wrap: anywhere; text-align: start; cursor: pointer }
.jump small { color: var(--faint); font-size: 0.78rem }
.jump[aria-current="true"] strong { color: var(--gold) }
.chip [aria-expanded="true"] { background: var(--paper); color: var(--night) }

@media (forced-colors: active) {
  .jump[aria-current="true"] :is(strong, small) { color: inherit }
}
