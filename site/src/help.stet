// A sheet that explains the page.
import widgets/dialog

var is_open = false

pub fn open() { @is_open = true }

// `children` go below the explanation.
pub view Help(children: view()) {
  if @is_open {
    <dialog.Dialog aria-label="How it works" on.close={@is_open = false}>
      <header>
        <h2>"How it works"</h2>
        <button class="small" on.click={@is_open = false}>"Close"</button>
      </header>
      <ul>
        <li>
          "The bar plays over and over, and each time through is a "
          <b>"pass"</b>
          ". A hit sounds when all of its conditions hold."
        </li>
        <li>
          <b>"2:3"</b>
          " means the 2nd of every 3 passes, and "
          <b>"≠6:6"</b>
          " means all but every 6th."
        </li>
        <li>
          "A hit can listen to others, but never in a circle. Solid wires lead to the hits that the selected one hears, and dotted wires to those that hear it."
        </li>
        <li>
          <b>"Sections"</b>
          " play in order, and each can switch voices off. Counts start again in each, unless it keeps counting. To move one by the keys, press Enter on its handle, then the arrows, and Enter again."
        </li>
        <li>
          <b>"Sliding"</b>
          " moves the selected hit's row by a step, with the tags that name its pads. It's refused if After silence would then close a circle."
        </li>
        <li>
          "In the grid, the arrow keys move, Enter adds or selects a hit, and Delete or a right click removes it. Enter also opens a drop-down list."
        </li>
      </ul>
      children()
    </dialog.Dialog>
  }
}
