// The keyboard shortcuts, and a sheet that explains them and the page.
import browser
import widgets/dialog
import widgets/shortcuts { Command }
import ./editor
import ./player
import ./studio

type Action = play | back | forward | toggle_loop | slide_left | slide_right | undo | redo | help

live commands: List<Command<Action>> = [
  Command { id: :play, label: "Play or stop", keys: "space" },
  Command { id: :back, label: "Previous pass", keys: "," },
  Command { id: :forward, label: "Next pass", keys: "." },
  Command { id: :toggle_loop, label: "Loop this pass", keys: "l" },
  Command { id: :slide_left, label: "Slide row left", keys: "[" },
  Command { id: :slide_right, label: "Slide row right", keys: "]" },
  Command { id: :undo, label: "Undo", keys: "mod+z" },
  Command { id: :redo, label: "Redo", keys: "mod+shift+z" },
  Command { id: :help, label: "Help", keys: "?" },
]

var listener = shortcuts.Listener()
var is_open = false

pub fn open() { @is_open = true }

pub fn run_shortcut(event: KeyEvent) {
  in_text_field = event.in_text_field and not is_on_closed_list(event)
  chosen = @listener.press(as_typed(KeyEvent { ..event, in_text_field }), @commands) else return
  match chosen {
    :play => if not event.repeat { player.toggle_playing() }
    :back => player.move_by(-1)
    :forward => player.move_by(1)
    :toggle_loop => if not event.repeat { player.toggle_looping() }
    :slide_left => editor.slide_row(:left)
    :slide_right => editor.slide_row(:right)
    :undo => studio.undo()
    :redo => studio.redo()
    :help => open()
  }
}

// A drop-down list counts as a text field, but only needs its keys while it's open. The `:is` lets
// a browser that doesn't know `:open` pass over it.
fn is_on_closed_list(event: KeyEvent) -> Bool {
  browser.event_of(event.handle)?.target?.as<HTMLSelectElement>() is some(list)
    and not list.matches(":is(:open)")
}

// Many keyboards type a bracket with Option, or with AltGr, which can come as Ctrl and Alt.
fn as_typed(event: KeyEvent) -> KeyEvent {
  if event.alt and event.key is "[" | "]" {
    KeyEvent { ..event, alt: false, ctrl: false }
  } else {
    event
  }
}

// The space bar plays or stops, except on a control that needs it, such as a checkbox.
pub fn keep_space_bar(event: KeyEvent) {
  if event.key == " " { event.stop_propagation() }
}

pub view Help() {
  if @is_open {
    <dialog.Dialog aria-label="How it works" on.close={@is_open = false}>
      <header>
        <h2>"How it works"</h2>
        <button class="small" on.click={@is_open = false}>"Close"</button>
      </header>
      <ul>
        <li>
          "The bar plays over and over, and each time through is a "
          <b>"pass"</b>
          ". A hit sounds when all of its conditions hold."
        </li>
        <li>
          <b>"2:3"</b>
          " means the 2nd of every 3 passes, and "
          <b>"≠6:6"</b>
          " means all but every 6th."
        </li>
        <li>
          "A hit can listen to others, but never in a circle. Solid wires lead to the hits that the selected one hears, and dotted wires to those that hear it."
        </li>
        <li>
          <b>"Sections"</b>
          " play in order, and each can switch voices off. Counts start again in each, unless it keeps counting. To move one by the keys, press Enter on its handle, then the arrows, and Enter again."
        </li>
        <li>
          <b>"Sliding"</b>
          " moves the selected hit's row by a step, with the tags that name its pads. It's refused if After silence would then close a circle."
        </li>
        <li>
          "In the grid, the arrow keys move, Enter adds or selects a hit, and Delete or a right click removes it. Enter also opens a drop-down list."
        </li>
      </ul>
      <shortcuts.Sheet commands={@commands}/>
    </dialog.Dialog>
  }
}
