.grid { --row: 36px; display: grid; grid-template: ". steps" auto "voices pads" auto / 4.2rem minmax(0, 1fr) }
.steps, .pads { display: grid; grid-template-columns: repeat(16, minmax(0, 1fr)) }
.steps { grid-area: steps; color: var(--faint); font: 0.7rem/1.5 var(--mono); text-align: center }
.steps :nth-child(4n + 1) { color: var(--paper); font-weight: 700 }
.voices { grid-area: voices; display: grid; align-items: center; font-size: 0.8rem; font-weight: 600 }
.voices span { color: var(--voice) }
.voices .off { color: var(--faint); line-height: 1; text-decoration: line-through }
.voices small { display: inline-block; width: 100%; color: var(--no); font-size: 0.68rem }
.pads { grid-area: pads; position: relative }
.voices, .pads { grid-auto-rows: var(--row) }

/* The two halves have an empty row between them, which the second half's step numbers lie over. */
.folded { --row: 32px; grid-template-rows: 1.05rem auto; grid-template-columns: 3.6rem minmax(0, 1fr) }
.folded .steps, .folded .pads { grid-template-columns: repeat(8, minmax(0, 1fr)) }
.folded .steps { grid-row: 1 / 3; grid-template-rows: 1.05rem calc(9 * var(--row)); align-items: end }
.folded .pads::before { content: ""; grid-column: 1 / -1; order: 1 }
.folded .second-half { order: 2 }
.folded .voices { font-size: 0.72rem }
.folded .pad { margin-inline: 1px }

.pad {
  position: relative;
  display: flex;
  flex-wrap: wrap;
  place-content: center;
  align-items: center;
  gap: 0 2px;
  min-height: 0;
  margin: 2px;
  padding: 0;
  border: 1.5px solid transparent;
  border-radius: 6px;
  background: var(--well);
  cursor: pointer;
  transition: background-color 120ms, box-shadow 250ms, filter 250ms;
}

.pad small { color: inherit; font: 700 0.72rem/1 var(--mono) }
.pad.vacant.offbeat { background: #221e1a }
.pad.vacant:hover { border-color: color-mix(in srgb, var(--voice) 45%, transparent) }
.pad.fires { background: var(--voice); color: var(--night) }
.pad.quiet { border-color: var(--voice); background: transparent; color: var(--voice) }

.pad.off.quiet { border-color: var(--faint); color: var(--faint) }
.pad.off.vacant { border-color: var(--well); background: transparent }

.pad.impossible {
  border: 1.5px dashed var(--faint);
  background: repeating-linear-gradient(135deg, transparent 0 4px, var(--line) 4px 7px);
}

.pad[aria-current="true"] { outline: 2px solid var(--paper); outline-offset: 1px }
.pad:focus-visible { outline: 2px solid var(--gold); outline-offset: 1px }
.pad.in-circle { outline: 2px solid var(--no); outline-offset: 1px }
.aiming .pad { cursor: crosshair }
.aiming .pad.vacant { opacity: 0.25; cursor: not-allowed }
.aiming .pad:not(.vacant):hover { box-shadow: 0 0 0 3px var(--gold) }

.pad[data-letter]::after {
  content: attr(data-letter);
  position: absolute;
  z-index: 2;
  top: -6px;
  right: -6px;
  width: 14px;
  border-radius: 50%;
  background: var(--paper);
  color: var(--night);
  font: 700 10px/14px var(--mono);
  text-align: center;
}

.steps .now { border-radius: 4px; background: var(--gold); color: var(--night) }
.pad.vacant.now { background: var(--line); transition: none }
.pad.fires.now { box-shadow: 0 0 16px var(--voice); filter: brightness(1.35); transition: none }

/* A contrast theme would drop the fills and shadows. So the grid keeps them, in that theme's colors,
   and tells its pads apart by shape. */
@media (forced-colors: active) {
  .pads, .steps .now {
    --night: Canvas;
    --well: Canvas;
    --paper: CanvasText;
    --faint: CanvasText;
    --line: CanvasText;
    --no: CanvasText;
    --gold: Highlight;
    forced-color-adjust: none;
  }

  .pad { --voice: CanvasText; color: CanvasText; transition: none }
  .pads .pad.vacant { border: 1px solid GrayText; background: Canvas }
  .pad.quiet { border-width: 3px }
  .pad.impossible { background: repeating-linear-gradient(135deg, Canvas 0 4px, CanvasText 4px 6px) }
  .pad.impossible > :global(*) { background: Canvas }
  .pad[data-letter]::after { outline: 1.5px solid Canvas }

  .pad:focus-visible { z-index: 1; outline: 3px dotted CanvasText }
  .pad[aria-current="true"] { z-index: 1; outline: 3px solid Highlight; outline-offset: 2px }
  .pad[aria-current="true"]:focus-visible { outline-width: 5px }
  .pad.in-circle { z-index: 1; outline: 3px dashed CanvasText }

  .steps .now { color: HighlightText }
  .pads .pad.vacant.now { background: linear-gradient(Highlight 0 0) center / 4px 100% no-repeat }
  .pad.fires.now { background: Highlight; box-shadow: none; color: HighlightText; filter: none }
}
