.pair { display: grid; grid-template-columns: repeat(2, minmax(0, 1fr)); gap: 0.6rem }
.picker { display: flex; align-items: center; gap: 0.35rem }
.picker select { flex: 1; min-width: 0 }

.letter {
  flex: none;
  width: 24px;
  height: 24px;
  min-height: 0;
  border-radius: 50%;
  background: var(--paper);
  color: var(--night);
  font: 700 0.8rem/1 var(--mono);
  text-align: center;
  cursor: pointer;
}
