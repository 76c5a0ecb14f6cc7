ol {
  display: grid;
  grid-template-columns: repeat(auto-fill, minmax(6.2rem, 1fr));
  gap: 0.7rem 0.6rem;
  margin: 0;
  padding: 0;
  list-style: none;
}

li { margin: 0 }
.rarity { position: relative; display: grid; gap: 0; width: 100%; font-size: 0.85rem; line-height: 1.3; cursor: pointer }
svg { width: 100%; height: auto; margin-bottom: 0.25rem; border-radius: 6px; background: #0d0c0a }
.rarity:hover svg { outline: 1.5px solid var(--gold) }
small { color: var(--faint); font-size: 0.78rem }
rect { fill: var(--voice) }
rect.usual { opacity: 0.3 }
rect.occasional { opacity: 0.7 }

.rank {
  position: absolute;
  top: -6px;
  left: -6px;
  width: 17px;
  border-radius: 50%;
  background: var(--gold);
  color: var(--night);
  font: 700 11px/17px var(--mono);
  text-align: center;
}
