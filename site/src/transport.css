.transport, .pass, .transport :global(label) { display: flex; align-items: center }
.transport { flex-wrap: wrap; gap: 0.5rem }
.transport :global(label) { gap: 0.5rem; color: var(--faint); font-size: 0.8rem }
.pass :global(input) { width: 7.2rem; padding-inline: 0.2rem; color: var(--gold); font: 700 1rem var(--mono); text-align: center }
.play { width: 6rem }
.pass { margin-inline-end: auto }

/* Its width doesn't follow its words, so nothing moves as the sections go by. */
.place { flex: 1 1 9rem; min-width: 0; color: var(--gold); font-size: 0.9rem; font-weight: 600; line-height: 1.15; overflow-wrap: anywhere }
