// The keys that work all over the page, and which controls keep a key for themselves.
import browser
import widgets/shortcuts { Command }
import ./editor
import ./help
import ./player
import ./studio

type Action = play | back | forward | toggle_loop | slide_left | slide_right | undo | redo | help

live commands: List<Command<Action>> = [
  Command { id: :play, label: "Play or stop", keys: "space" },
  Command { id: :back, label: "Previous pass", keys: "," },
  Command { id: :forward, label: "Next pass", keys: "." },
  Command { id: :toggle_loop, label: "Loop this pass", keys: "l" },
  Command { id: :slide_left, label: "Slide row left", keys: "[" },
  Command { id: :slide_right, label: "Slide row right", keys: "]" },
  Command { id: :undo, label: "Undo", keys: "mod+z" },
  Command { id: :redo, label: "Redo", keys: "mod+shift+z" },
  Command { id: :help, label: "Help", keys: "?" },
]

var listener = shortcuts.Listener()

// The page calls this for every key, so no control has to know about the shortcuts.
pub fn run_shortcut(event: KeyEvent) {
  if event.key == " " and needs_space_bar(event) { return }
  in_text_field = event.in_text_field and not is_on_closed_list(event)
  chosen = @listener.press(as_typed(KeyEvent { ..event, in_text_field }), @commands) else return
  match chosen {
    :play => if not event.repeat { player.toggle_playing() }
    :back => player.move_by(-1)
    :forward => player.move_by(1)
    :toggle_loop => if not event.repeat { player.toggle_looping() }
    :slide_left => editor.slide_row(:left)
    :slide_right => editor.slide_row(:right)
    :undo => studio.undo()
    :redo => studio.redo()
    :help => help.open()
  }
}

// The space bar works a checkbox, and lifts a section by its handle. On a button it still plays.
fn needs_space_bar(event: KeyEvent) -> Bool {
  browser.event_of(event.handle)?.target_element is some(target)
    and target.matches("input[type=checkbox], .sortable-handle")
}

// A drop-down list counts as a text field, but only needs its keys while it's open. The `:is` lets
// a browser that doesn't know `:open` pass over it.
fn is_on_closed_list(event: KeyEvent) -> Bool {
  browser.event_of(event.handle)?.target?.as<HTMLSelectElement>() is some(list)
    and not list.matches(":is(:open)")
}

// Many keyboards type a bracket with Option, or with AltGr, which can come as Ctrl and Alt.
fn as_typed(event: KeyEvent) -> KeyEvent {
  if event.alt and event.key is "[" | "]" {
    KeyEvent { ..event, alt: false, ctrl: false }
  } else {
    event
  }
}

pub view ShortcutList() {
  <shortcuts.Sheet commands={@commands}/>
}
