// Text that counts at Enter, or on leaving its field, so that it's a single change.
//
// A click leaves a field as the button goes down. If the text counted then, it could move the
// control away before the button came up. So it waits, and counts just ahead of the control's own
// handler.
import browser

// These act as soon as they're pressed.
const immediate_controls = "select, input:not([type=checkbox])"

var is_clicking = false

// The page calls this for every mousedown, which a tap has too.
pub fn notice_press(event: PointerEvent) {
  target = browser.event_of(event.handle)?.target_element else return
  @is_clicking = event.button == 0 and not target.matches(immediate_controls)
}

task await_click {
  run while @is_clicking

  window.on_click(_ => @is_clicking = false, capture: true)

  // The press has become the drag of a section, or of some text.
  window.on_gotpointercapture(_ => @is_clicking = false)
  window.on_dragstart(_ => @is_clicking = false)

  // If there's to be a click, it comes straight after the mouseup.
  await Window.wait_for(["mouseup", "contextmenu"])
  await sleep(1ms)
  @is_clicking = false
}

// Shows `text` until something is typed, and again after Escape.
pub view TypedInput(text: Str, on.commit: Text, ...input) {
  // It's kept apart from `text`, which may change in the meantime.
  var draft: Text? = none
  var is_waiting = false

  fn commit() { on.commit(@draft.take() else return) }

  task commit_after_press {
    run while @is_waiting and not @is_clicking

    @is_waiting = false
    commit()
  }

  <input
    autocomplete="off"
    value={@draft else text}
    on.input={@draft = value}
    on.keydown.enter={commit()}
    on.keydown.escape={@draft = none}
    on.blur={if @is_clicking { @is_waiting = true } else { commit() }}
    ...
  />
}
