// The controls that move through the piece.
import icons { Icon }
import widgets/toasts
import ./explain { describe_place }
import ./player
import ./sliders { Sliders }
import ./studio
import ./typing { TypedInput }

const furthest_typed = 999_999_999

pub view Transport() {
  <div class="transport">
    <button class="primary play" on.click={player.toggle_playing()}>
      <Icon name={if player.is_playing { icons.square } else { icons.play }}/>
      if player.is_playing { "Stop" } else { "Play" }
    </button>
    <PassPicker/>
    if describe_place(player.place, studio.bar.sections) is some(place) {
      <p class="place">{place}</p>
    }
    <Sliders/>
  </div>
}

fn jump_to_typed(typed: Str) {
  if typed.trim().replace(",", "").to_int() is some(pass) and 1 <= pass <= furthest_typed {
    player.jump_to(pass)
  } else {
    toasts.show("A pass is a whole number from 1 to {furthest_typed.with_commas()}.")
  }
}

view PassPicker() {
  <div class="pass">
    <button class="icon ghost" aria-label="Back to pass 1" on.click={player.jump_to(1)}>
      <Icon name={icons.skip_back}/>
    </button>
    <button
      class="icon ghost"
      aria-label="Previous pass"
      disabled={player.pass == 1}
      on.click={player.move_by(-1)}
    >
      <Icon name={icons.chevron_left}/>
    </button>
    <label>
      "Pass"
      <TypedInput
        text={player.pass.with_commas()}
        inputmode="numeric"
        on.commit={jump_to_typed(value)}
      />
    </label>
    <button class="icon ghost" aria-label="Next pass" on.click={player.move_by(1)}>
      <Icon name={icons.chevron_right}/>
    </button>
    <button
      class="icon ghost"
      aria-label="Loop this pass"
      data-tip="Loop this pass"
      aria-pressed={player.is_looping}
      on.click={player.toggle_looping()}
    >
      <Icon name={icons.repeat_1}/>
    </button>
  </div>
}
