.songs { max-height: 11.5rem; overflow-y: auto; margin: -0.25rem; padding: 0.25rem; list-style: none }
li { display: flex; align-items: center; gap: 0.15rem; margin: 0 }

.song {
  flex: 1;
  min-width: 0;
  padding: 0.4rem 0.65rem;
  border-radius: 8px;
  overflow-wrap: anywhere;
  text-align: start;
  cursor: pointer;
}

.song:hover { background: var(--well) }
.song[aria-current="true"] { background: var(--well); box-shadow: inset 3px 0 var(--gold); color: var(--gold); font-weight: 700 }
section { outline: none }
