.page { max-width: 92rem; margin: 0 auto; padding: 0.9rem 1.25rem 2rem }
.masthead { display: flex; flex-wrap: wrap; align-items: center; gap: 0.25rem 1.25rem; margin-bottom: 0.8rem }
.masthead .hint { flex: 1 1 14rem }
main { display: grid; grid-template-columns: minmax(0, 1fr) 22.5rem; align-items: start; gap: 0.8rem }
.column { display: flex; flex-direction: column; gap: 0.8rem }

@media (max-width: 1140px) {
  .page { padding-inline: 0.6rem }
  main { grid-template-columns: minmax(0, 1fr) }
  .column { display: contents }

  /* The explanation stays next to the grid, ahead of the map. */
  .sequencer, .column :global(.inspector) { order: -1 }
}
