// The controls that move through the piece.
import icons { Icon }
import widgets/toasts
import ./player

const furthest_typed = 999_999_999

pub view Transport() {
  <div class="transport">
    <PassPicker/>
  </div>
}

view PassPicker() {
  // What's being typed. It's kept apart from the pass, which may move on in the meantime.
  var draft: Text? = none

  fn commit() {
    typed = @draft.take() else return
    if typed.trim().replace(",", "").to_int() is some(pass) and 1 <= pass <= furthest_typed {
      player.jump_to(pass)
    } else {
      toasts.show("A pass is a whole number from 1 to {furthest_typed.with_commas()}.")
    }
  }

  <div class="pass">
    <button class="icon ghost" aria-label="Back to pass 1" on.click={player.jump_to(1)}>
      <Icon name={icons.skip_back}/>
    </button>
    <button
      class="icon ghost"
      aria-label="Previous pass"
      disabled={player.pass == 1}
      on.click={player.jump_to(player.pass - 1)}
    >
      <Icon name={icons.chevron_left}/>
    </button>
    <label>
      "Pass"
      <input
        inputmode="numeric"
        autocomplete="off"
        value={@draft else player.pass.with_commas()}
        on.input={@draft = value}
        on.keydown.enter={commit()}
        on.keydown.escape={@draft = none}
        on.blur={commit()}
      />
    </label>
    <button class="icon ghost" aria-label="Next pass" on.click={player.jump_to(player.pass + 1)}>
      <Icon name={icons.chevron_right}/>
    </button>
  </div>
}
