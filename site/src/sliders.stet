// The Tempo and Swing sliders, which a finger can set, or scroll from without setting.
import browser
import ./song { fastest, loosest, slowest, straightest }
import ./studio
import ./touch { touch_guard }

// By the time that a finger has gone this many pixels, the browser has begun any scroll.
const least_drag = 20.0

pub view Sliders() {
  <div class="sliders">
    <Slider
      label="Tempo"
      min={slowest}
      max={fastest}
      setting={studio.song.tempo}
      on.set={studio.set_tempo(value)}
    />
    <Slider
      label="Swing"
      min={straightest}
      max={loosest}
      setting={studio.song.swing}
      unit="%"
      on.set={studio.set_swing(value)}
    />
  </div>
}

// The browser moves a slider as soon as it's touched, and may go on doing so during a scroll, after
// it has cancelled the pointer. So the guard lasts from touchstart, which also shows whether the
// page is gliding, to touchend. The pointer's events only tell a drag or a tap from a scroll.
view Slider(label: Str, setting: Int, unit: Str = "", on.set: Int, ...input) {
  live finger = touch_guard<Int>(on.change: on.set(value))
  live shown: Int = @finger.pending else setting
  var start = (0.0, 0.0)

  fn follow(event: PointerEvent) {
    (across, down) = (event.client_x - @start.0, event.client_y - @start.1)
    if across.abs() > max(least_drag, 2.0 * down.abs()) { @finger.rule_out_scroll() }
  }

  <label>
    {label}
    <input
      type="range"
      aria-label={label}
      value={@shown}
      on.input={@finger.ask_for(value)}
      on.touchstart={
        if is_gliding(event.handle) { @finger.take_for_scroll() } else { @finger.begin() }
      }
      on.pointerdown={@start = (event.client_x, event.client_y)}
      on.pointermove={follow(event)}
      on.pointerup={@finger.rule_out_scroll()}
      on.pointercancel={if event.touch { @finger.take_for_scroll() }}
      on.touchend={@finger.end()}
      on.touchcancel={@finger.end()}
      ...
    />
    <span class="reading">"{setting}{unit}"</span>
  </label>
}

// While the page still glides from a flick, a touch is there to stop it, and can't be prevented.
fn is_gliding(touch_start: EventHandle) -> Bool {
  browser.event_of(touch_start)?.cancelable == false
}
