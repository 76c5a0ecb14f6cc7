// The whole piece as a map, with a small picture of each pass.
import unicode
import ./atlas {
  Atlas, Stretch, Weight, band_height, left_margin, tile_height, tile_width, weight_of,
}
import ./cells { Cell, name_of, voice_of }
import ./conditions { Pass }
import ./editor
import ./layout
import ./player
import ./studio

// A flag's badge is centered here in its tile, and overlaps the tiles above and to the left.
const badge_x = 1
const badge_y = 2
const badge_radius = 9.5

// A band's font is monospaced, with letters this wide.
const letter_width = 9

live atlas = Atlas.of(studio.piece, layout.is_narrow)
live marked = @atlas.mark_for(studio.piece, player.pass)

pub view PieceMap() {
  <section class="panel" aria-label="The long piece">
    <header>
      <h2>"The long piece"</h2>
      <p class="hint summary">{summary()}</p>
    </header>
    if not studio.impossible.is_empty() { <ImpossibleHits/> }
    <div class="layers"><Picture/><Markers/></div>
    <p class="hint legend">
      <span>
        "Each tile is one pass, with its rarer hits drawn larger. Click one to jump there."
      </span>
      if not studio.census.flagged.is_empty() { <span class="key flagged">"Rarest"</span> }
      if editor.selected is some(cell) {
        <span class="key tint voice-{voice_of(cell).name}">"{name_of(cell)} plays"</span>
      }
      if @atlas.last_pass() > studio.piece.last_new_pass() {
        <span class="key repeated">"Repeats"</span>
      }
      if not studio.bar.sections.is_empty() { <span class="key starts">"A section starts"</span> }
      if @marked != player.pass {
        <strong>"Pass {player.pass.with_commas()} repeats pass {@marked}."</strong>
      }
    </p>
  </section>
}

view ImpossibleHits() {
  <p class="hint never">
    "Impossible, in any pass:"
    for cell in studio.impossible {
      <button class="link" aria-label="Explain {name_of(cell)}" on.click={editor.select(cell)}>
        {name_of(cell)}
      </button>
    }
  </p>
}

fn summary() -> Text {
  lead_in = studio.piece.cycle_start - 1
  opening = if lead_in == 0 { "" } else { ", after a lead-in of {lead_in}" }
  cycle = studio.piece.cycle.with_noun("pass", "passes")
  bars = studio.census.variations.size.with_noun("distinct bar", "distinct bars")
  length = studio.song.running_time(studio.piece.track_length())
  "A cycle of {cycle}{opening} · {bars} · {length} long"
}

// This has thousands of strokes, so all that moves during playback is in a layer above it.
view Picture() {
  <svg class="picture" viewBox="0 0 {@atlas.width()} {@atlas.height()}" aria-hidden="true">
    for row in 0..@atlas.rows {
      first = row * @atlas.columns + 1
      <text x={left_margin - 6} y={@atlas.corner(first).1 + 21}>{first}</text>
    }
    for stretch in @atlas.stretches(studio.bar.sections) { <Band stretch={stretch}/> }
    <path class="tiles" d={@atlas.tiles(_ => true)}/>
    if editor.selected is some(cell) {
      <path
        class="lit tint voice-{voice_of(cell).name}"
        d={@atlas.tiles(pass => studio.piece.at(pass)[cell])}
      />
    }
    for cell in studio.bar.order.sorted() {
      <path
        class="strokes voice-{voice_of(cell).name} {weight(cell).name}"
        d={@atlas.strokes(studio.piece, cell)}
      />
    }
    <path class="returns" d={@atlas.tiles(pass => is_flagged(pass))}/>
    <path class="repeats" d={@atlas.tiles(pass => pass > studio.piece.last_new_pass())}/>
  </svg>
}

// If the title has to be cut, its number always shows.
view Band(stretch: Stretch) {
  (x, y) = @atlas.corner(stretch.first_pass)
  width = stretch.passes * tile_width

  <g class="band" class.start={stretch.is_start} transform="translate({x} {y - band_height})">
    <rect x="1" y="3" width={width - 2} height={band_height - 3}/>
    if stretch.is_start { <path d="M3 3V{band_height}"/> }
    <text x="9" y="16">
      if stretch.passes == 1 {
        {stretch.title.cut('.').0}
      } else {
        {unicode.truncate(stretch.title, (width - 10) / letter_width)}
      }
    </text>
  </g>
}

pub fn weight(cell: Cell) -> Weight {
  weight_of(studio.census.times_by_cell[cell], studio.piece.cycle)
}

// A rare bar has its number where it's first heard, and an outline wherever it comes in the cycle.
fn is_flagged(pass: Pass) -> Bool {
  pass <= studio.piece.last_new_pass()
    and studio.census.flagged.has(studio.census.variation_at(pass))
}

view Markers() {
  var hovered: Pass? = none

  // A length that was being typed can rearrange the map between the mouseup and the click.
  var clicked: Pass? = none

  <svg
    class="markers"
    viewBox="0 0 {@atlas.width()} {@atlas.height()}"
    role="slider"
    tabindex="0"
    aria-valuemin="1"
    aria-valuemax={@atlas.last_pass()}
    aria-valuenow={@marked}
    aria-label="A map of passes 1 to {@atlas.last_pass()}"
    on.keydown={press_key(event)}
    on.pointermove={@hovered = pass_under(event)}
    on.pointerleave={@hovered = none}
    on.mouseup={@clicked = pass_under(event)}
    on.click={if @clicked is some(pass) { player.jump_to(pass) }}
  >
    for variation in studio.census.flagged { <Frame pass={variation.first_pass} class="rare-bar"/> }
    <Frame pass={@marked} id="here" class="here"/>
    if @hovered is some(pass) {
      <Frame pass={pass} class="hovered"><text x={tile_width / 2} y="21">{pass}</text></Frame>
    }

    // These come last, so that no frame covers a number.
    for position, variation in studio.census.flagged {
      (x, y) = @atlas.corner(variation.first_pass)
      <g class="flag" transform="translate({x} {y})">
        <circle cx={badge_x} cy={badge_y} r={badge_radius}/>
        <text x={badge_x} y={badge_y + 5}>{position + 1}</text>
      </g>
    }
  </svg>
}

view Frame(pass: Pass, children: view(), ...g) {
  (x, y) = @atlas.corner(pass)
  <g transform="translate({x} {y})" ...>
    <rect x="1" y="1" width={tile_width - 2} height={tile_height - 2} rx="3"/>
    children()
  </g>
}

fn press_key(event: KeyEvent) {
  match event.key {
    "ArrowLeft" => player.move_by(-1)
    "ArrowRight" => player.move_by(1)
    "ArrowUp" => player.move_by(-@atlas.columns)
    "ArrowDown" => player.move_by(@atlas.columns)
    else => return
  }

  event.prevent_default()
  Window.scroll_into_view("here")
}

fn pass_under(event: PointerEvent) -> Pass? {
  scale = F64(@atlas.width()) / event.width
  (x, y) = (event.x * scale, event.y * scale)
  if studio.census.flagged.first_where(it => is_on_badge(it.first_pass, x, y)) is some(flagged) {
    return flagged.first_pass
  }

  @atlas.pass_at(try x.floor().to_int(), try y.floor().to_int())
}

fn is_on_badge(pass: Pass, x: F64, y: F64) -> Bool {
  (left, top) = @atlas.corner(pass)
  (x - F64(left + badge_x)).hypot(y - F64(top + badge_y)) <= badge_radius
}
