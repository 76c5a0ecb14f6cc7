.inspector { outline: none }

/* This stops the panels below from jumping as different hits are selected. */
@media (min-width: 1141px) {
  .inspector { min-height: 19rem }
}

h2 b { color: var(--voice); font-weight: 700 }
ul { display: grid; gap: 0.4rem; margin: 0; padding: 0; list-style: none }

li {
  --tone: var(--no);
  display: grid;
  grid-template-columns: auto minmax(0, 1fr) auto;
  align-items: start;
  gap: 0.35rem 0.55rem;
  overflow-wrap: anywhere;
  margin: 0;
  padding: 0.55rem 0.3rem 0.55rem 0.65rem;
  border-radius: 8px;
  background: color-mix(in srgb, var(--tone) 9%, var(--panel));
}

li.holds { --tone: var(--yes) }
strong { font-size: 0.9rem }
.verdict { color: var(--tone) }
.rate { margin-top: auto; font-size: 0.9rem }
.rate.impossible { color: var(--no) }
footer { display: flex; flex-wrap: wrap; gap: 0.4rem }
.remove { margin-inline-start: auto }
.notes { display: flex; width: 100% }
.notes button { flex: 1; min-width: 0; padding-inline: 0 }
