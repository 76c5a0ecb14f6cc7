.panel { --tile-edge: #5c5448 }
.layers { position: relative }
svg { display: block; width: 100%; font: 13px var(--mono) }
.picture { will-change: transform }
.picture text { fill: var(--faint); text-anchor: end }
.tiles { fill: #0d0c0a; stroke: var(--tile-edge) }

.band rect { fill: var(--well) }
.band.start rect { fill: #4a4237 }
.band path { stroke: var(--paper); stroke-width: 4 }
.picture .band text { font-size: 15px; text-anchor: start }
.picture .band.start text { fill: var(--paper); font-weight: 700 }

/* A lit tile's edge stands out, so its fill can stay dark enough to show the hits. */
.tint { --tint: color-mix(in srgb, var(--voice) 20%, #0d0c0a); --edge: color-mix(in srgb, var(--voice) 75%, #0d0c0a) }
.lit { fill: var(--tint); stroke: var(--edge); stroke-width: 1.5 }

.strokes { stroke: var(--voice); stroke-width: 2.4 }
.strokes.usual { opacity: 0.85 }
.strokes.occasional { stroke-width: 3.2 }
.strokes.rare { stroke-width: 4.5; stroke-linecap: round }
.returns { fill: none; stroke: var(--gold); stroke-width: 2 }

/* This fades a repeat a little, and cuts its edge into dashes. */
.repeats { fill: #5c5448; fill-opacity: 0.16; stroke: var(--panel); stroke-width: 2.5; stroke-dasharray: 4 }

.markers { position: absolute; inset: 0; cursor: pointer; outline-offset: 2px }
.markers:not(:focus-visible) { outline: none }
.markers rect { fill: none; stroke-width: 2.5 }
.markers text { font-weight: 700; text-anchor: middle }
.rare-bar rect { stroke: var(--gold) }
.flag circle { fill: var(--gold) }
.flag text { fill: var(--night); font-size: 15px }
.here rect { stroke: #fff }
.hovered rect { fill: var(--paper) }
.hovered text { fill: var(--night); font-size: 16px }

.legend { display: flex; flex-wrap: wrap; gap: 0.2rem 1.2rem }
.legend strong { color: var(--paper) }

.key::before {
  content: "";
  display: inline-block;
  width: 1.2em;
  height: 0.9em;
  margin-inline-end: 0.4em;
  border: 1.5px solid var(--edge);
  background: var(--tint);
  vertical-align: -0.1em;
}

.key.repeated::before { border: 1.5px dashed var(--tile-edge) }
.key.flagged::before { border: 1.5px solid var(--gold); background: none }
.key.starts::before { border: 0; border-left: 3px solid var(--paper); background: #4a4237 }
.never { display: flex; flex-wrap: wrap; gap: 0.2rem 0.7rem; color: var(--no) }

/* A contrast theme leaves the map's colors alone, so they need their own background. */
@media (forced-colors: active) {
  .layers { background: var(--panel); forced-color-adjust: none }
}
