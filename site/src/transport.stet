// The controls that move through the piece.
import icons { Icon }
import widgets/toasts
import ./explain { describe_place }
import ./player
import ./song { fastest, slowest }
import ./studio

const furthest_typed = 999_999_999

pub view Transport() {
  <div class="transport">
    <button class="primary play" on.click={player.toggle_playing()}>
      <Icon name={if player.is_playing { icons.square } else { icons.play }}/>
      if player.is_playing { "Stop" } else { "Play" }
    </button>
    <PassPicker/>
    if describe_place(player.place) is some(place) { <p class="place">{place}</p> }
    <Sliders/>
  </div>
}

view Sliders() {
  <div class="sliders">
    <label>
      "Tempo"
      <input
        type="range"
        aria-label="Tempo"
        min={slowest}
        max={fastest}
        value={studio.song.tempo}
        on.input={studio.set_tempo(value)}
      />
      <span class="reading">{studio.song.tempo}</span>
    </label>
    <label>
      "Swing"
      <input
        type="range"
        aria-label="Swing"
        min="50"
        max="75"
        value={studio.song.swing}
        on.input={studio.set_swing(value)}
      />
      <span class="reading">"{studio.song.swing}%"</span>
    </label>
  </div>
}

view PassPicker() {
  // What's being typed. It's kept apart from the pass, which may move on in the meantime.
  var draft: Text? = none

  fn commit() {
    typed = @draft.take() else return
    if typed.trim().replace(",", "").to_int() is some(pass) and 1 <= pass <= furthest_typed {
      player.jump_to(pass)
    } else {
      toasts.show("A pass is a whole number from 1 to {furthest_typed.with_commas()}.")
    }
  }

  <div class="pass">
    <button class="icon ghost" aria-label="Back to pass 1" on.click={player.jump_to(1)}>
      <Icon name={icons.skip_back}/>
    </button>
    <button
      class="icon ghost"
      aria-label="Previous pass"
      disabled={player.pass == 1}
      on.click={player.move_by(-1)}
    >
      <Icon name={icons.chevron_left}/>
    </button>
    <label>
      "Pass"
      <input
        inputmode="numeric"
        autocomplete="off"
        value={@draft else player.pass.with_commas()}
        on.input={@draft = value}
        on.keydown.enter={commit()}
        on.keydown.escape={@draft = none}
        on.blur={commit()}
      />
    </label>
    <button class="icon ghost" aria-label="Next pass" on.click={player.move_by(1)}>
      <Icon name={icons.chevron_right}/>
    </button>
    <button
      class="icon ghost"
      aria-label="Loop this pass"
      data-tip="Loop this pass"
      aria-pressed={player.is_holding}
      on.click={player.toggle_holding()}
    >
      <Icon name={icons.repeat_1}/>
    </button>
  </div>
}
