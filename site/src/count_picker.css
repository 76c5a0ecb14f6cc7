.count { display: flex; flex-wrap: wrap; grid-column: 2 / -1; align-items: center; gap: 3px }

.turn {
  width: 23px;
  height: 23px;
  min-height: 0;
  border-radius: 50%;
  background: var(--line);
  font: 700 0.75rem/1 var(--mono);
  text-align: center;
  cursor: pointer;
}

.turn[aria-pressed="true"] { background: var(--paper); color: var(--night) }
.turn.now { box-shadow: 0 0 0 2px var(--gold) }
select { width: auto; height: 26px; min-height: 0; margin-inline-start: 2px; padding-block: 0; font-size: 0.8rem }

@media (forced-colors: active) {
  .turn[aria-pressed="true"] { background: CanvasText; color: Canvas }
  .turn.now:not(:focus-visible) { outline: 2px solid Highlight }
}
