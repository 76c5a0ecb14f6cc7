// The bar as a grid of pads, lit as they sound in the pass on show.
import ./cells { Cell, Voice, cell_at, cell_count, name_of, step_count, step_of }
import ./editor
import ./layout
import ./mark { Mark }
import ./meeting
import ./player
import ./studio
import ./touch { touch_guard }
import ./wires { Wires }

// A pad has room for this many marks.
const most_marks = 2

type PadState = vacant | fires | quiet | impossible

// The one pad that the Tab key stops at. The arrow keys move it.
var cursor = cell_at(:kick, 0)

// A long press stands for a right click, but comes while the finger is still down. A pen can make
// one too, and may send no touch events, so the guard follows the pointer's. Nothing comes after
// a pointer is cancelled, so that has to end the guard, or it would swallow the next right click.
live removal = touch_guard<Cell>(on.change: editor.remove(value))

pub view Grid() {
  <div class="grid" class.folded={layout.is_narrow} role="group" aria-label="The bar">
    <div class="steps" aria-hidden="true">
      for step in 0..step_count { <span class.now={player.step == step}>{step + 1}</span> }
    </div>
    <div class="voices" aria-hidden="true">
      <VoiceNames/>
      if layout.is_narrow { <span></span><VoiceNames/> }
    </div>
    <div
      class="pads"
      class.aiming={editor.attempt is :aiming(_)}
      on.pointerdown={if event.touch or event.pen { @removal.begin() }}
      on.pointerup={@removal.rule_out_scroll()}
      on.pointercancel={@removal.end()}
    >
      for voice in Voice.all {
        for step in 0..step_count { <Pad voice={voice} cell={cell_at(voice, step)}/> }
      }
      <Wires/>
    </div>
  </div>
}

view VoiceNames() {
  for voice in Voice.all {
    is_off = player.place.is_off(voice)
    <span class="voice-{voice.name}" class.off={is_off}>
      {voice.label}
      if is_off { " " <small>"off"</small> }
    </span>
  }
}

view Pad(voice: Voice, cell: Cell) {
  live conditions = studio.bar.hits.get(cell)?.conditions else []
  live state = state_of(cell)
  live is_off = player.place.is_off(voice)

  <button
    id="pad-{cell}"
    class="plain pad voice-{voice.name} {@state.name}"
    class.now={player.step == step_of(cell)}
    class.off={@is_off}
    class.offbeat={step_of(cell) / 4 % 2 == 1}
    class.second-half={step_of(cell) >= step_count / 2}
    class.in-circle={editor.attempt is :refused(circle) and circle.cells.has(cell)}
    data-letter={meeting.letter_of(cell)}
    aria-label={name_of(cell)}
    aria-description={if @is_off { "{@state.name}, voice off" } else { @state.name }}
    aria-current={editor.selected == cell}
    tabindex={if @cursor == cell { 0 } else { -1 }}
    on.focus={@cursor = cell}
    on.click={editor.press(cell)}
    on.contextmenu.prevent={@removal.ask_for(cell)}
    on.keydown={press_key(cell, event)}
  >
    shown = if @conditions.size > most_marks { most_marks - 1 } else { @conditions.size }
    for i in 0..shown { <Mark condition={@conditions[i]}/> }
    if shown < @conditions.size { <small>"+{@conditions.size - shown}"</small> }
  </button>
}

fn state_of(cell: Cell) -> PadState {
  if not studio.bar.hits.has(cell) { return :vacant }
  if studio.impossible.has(cell) { return :impossible }
  if studio.piece.at(player.pass)[cell] { :fires } else { :quiet }
}

fn press_key(cell: Cell, event: KeyEvent) {
  match event.key {
    "ArrowLeft" => if step_of(cell) > 0 { focus_pad(cell - 1) }
    "ArrowRight" => if step_of(cell) < step_count - 1 { focus_pad(cell + 1) }
    "ArrowUp" => if cell >= step_count { focus_pad(cell - step_count) }
    "ArrowDown" => if cell + step_count < cell_count { focus_pad(cell + step_count) }
    "Delete" | "Backspace" => editor.remove(cell)
    else => return
  }

  event.prevent_default()
}

fn focus_pad(cell: Cell) {
  Window.focus("pad-{cell}")
  Window.scroll_into_view("pad-{cell}")
}
