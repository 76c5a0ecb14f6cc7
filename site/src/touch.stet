// A finger that lands on a control may only be starting to scroll. So a change that it asks for
// waits until that's ruled out, and otherwise never reaches the song, My songs or Undo.
//
// A control guards for as long as the browser may send it changes. In sliders.stet that's the whole
// touch, even once it's a scroll. In grid.stet it's only until the finger lifts or the page moves.

type Touch = not_scrolling | unsure | scrolling

pub helper touch_guard<T: Copy + Owned>(on.change: T) {
  var touch = Touch.not_scrolling
  pub var pending: T? = none

  pub fn ask_for(change: T) {
    match @touch {
      :not_scrolling => on.change(change)
      :unsure => @pending = change
      :scrolling => {}
    }
  }

  pub fn begin() { @touch = :unsure }

  // Makes the pending change, and lets later ones through.
  pub fn rule_out_scroll() {
    @touch = :not_scrolling
    on.change(@pending.take() else return)
  }

  // Drops the pending change, and every later one until `end`.
  pub fn take_for_scroll() {
    @touch = :scrolling
    @pending = none
  }

  // Drops the pending change, and lets later ones through.
  pub fn end() {
    @touch = :not_scrolling
    @pending = none
  }
}
