// A finger that lands on a control may only be starting to scroll. So a change that it asks for
// waits until that's ruled out, and otherwise never reaches the song, My songs or Undo.

type Touch = not_scrolling | unsure | scrolling

pub helper touch_guard<T: Copy + Owned>(on.change: T) {
  var touch = Touch.not_scrolling
  pub var pending: T? = none

  pub fn ask_for(change: T) {
    match @touch {
      :not_scrolling => on.change(change)
      :unsure => @pending = change
      :scrolling => {}
    }
  }

  pub fn begin() { @touch = :unsure }

  pub fn rule_out_scroll() {
    @touch = :not_scrolling
    on.change(@pending.take() else return)
  }

  pub fn take_for_scroll() {
    @touch = :scrolling
    @pending = none
  }

  pub fn end() {
    @touch = :not_scrolling
    @pending = none
  }
}
