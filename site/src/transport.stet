// The controls that move through the piece.
import browser
import icons { Icon }
import widgets/toasts
import ./explain { describe_place }
import ./player
import ./song { fastest, slowest }
import ./studio
import ./touch { touch_guard }
import ./typing { TypedInput }

const furthest_typed = 999_999_999

// By the time that a finger has gone this many pixels, the browser has begun any scroll.
const least_drag = 20.0

pub view Transport() {
  <div class="transport">
    <button class="primary play" on.click={player.toggle_playing()}>
      <Icon name={if player.is_playing { icons.square } else { icons.play }}/>
      if player.is_playing { "Stop" } else { "Play" }
    </button>
    <PassPicker/>
    if describe_place(player.place, studio.bar.sections) is some(place) {
      <p class="place">{place}</p>
    }
    <Sliders/>
  </div>
}

view Sliders() {
  <div class="sliders">
    <Slider
      label="Tempo"
      min={slowest}
      max={fastest}
      setting={studio.song.tempo}
      on.set={studio.set_tempo(value)}
    />
    <Slider
      label="Swing"
      min="50"
      max="75"
      setting={studio.song.swing}
      unit="%"
      on.set={studio.set_swing(value)}
    />
  </div>
}

// The browser moves a slider as soon as it's touched, and may go on doing so during a scroll.
view Slider(label: Str, setting: Int, unit: Str = "", on.set: Int, ...input) {
  live finger = touch_guard<Int>(on.change: on.set(value))
  live shown: Int = @finger.pending else setting
  var start = (0.0, 0.0)

  fn follow(event: PointerEvent) {
    (across, down) = (event.client_x - @start.0, event.client_y - @start.1)
    if across.abs() > max(least_drag, 2.0 * down.abs()) { @finger.rule_out_scroll() }
  }

  <label>
    {label}
    <input
      type="range"
      aria-label={label}
      value={@shown}
      on.input={@finger.ask_for(value)}
      on.touchstart={
        if is_gliding(event.handle) { @finger.take_for_scroll() } else { @finger.begin() }
      }
      on.pointerdown={@start = (event.client_x, event.client_y)}
      on.pointermove={follow(event)}
      on.pointerup={@finger.rule_out_scroll()}
      on.pointercancel={if event.touch { @finger.take_for_scroll() }}
      on.touchend={@finger.end()}
      on.touchcancel={@finger.end()}
      ...
    />
    <span class="reading">"{setting}{unit}"</span>
  </label>
}

// While the page still glides from a flick, a touch is there to stop it, and can't be prevented.
fn is_gliding(touch_start: EventHandle) -> Bool {
  browser.event_of(touch_start)?.cancelable == false
}

fn jump_to_typed(typed: Str) {
  if typed.trim().replace(",", "").to_int() is some(pass) and 1 <= pass <= furthest_typed {
    player.jump_to(pass)
  } else {
    toasts.show("A pass is a whole number from 1 to {furthest_typed.with_commas()}.")
  }
}

view PassPicker() {
  <div class="pass">
    <button class="icon ghost" aria-label="Back to pass 1" on.click={player.jump_to(1)}>
      <Icon name={icons.skip_back}/>
    </button>
    <button
      class="icon ghost"
      aria-label="Previous pass"
      disabled={player.pass == 1}
      on.click={player.move_by(-1)}
    >
      <Icon name={icons.chevron_left}/>
    </button>
    <label>
      "Pass"
      <TypedInput
        text={player.pass.with_commas()}
        inputmode="numeric"
        on.commit={jump_to_typed(value)}
      />
    </label>
    <button class="icon ghost" aria-label="Next pass" on.click={player.move_by(1)}>
      <Icon name={icons.chevron_right}/>
    </button>
    <button
      class="icon ghost"
      aria-label="Loop this pass"
      data-tip="Loop this pass"
      aria-pressed={player.is_looping}
      on.click={player.toggle_looping()}
    >
      <Icon name={icons.repeat_1}/>
    </button>
  </div>
}
