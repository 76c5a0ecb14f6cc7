// Finds the next pass in which two chosen hits both play.
import icons { Icon }
import ./cells { Cell, cell_at, name_of }
import ./conditions { Pass }
import ./editor
import ./player
import ./sliding { Slide }
import ./studio

var chosen_a: Cell = cell_at(:bell, 11)
var chosen_b: Cell = cell_at(:clap, 12)

live is_complete = studio.bar.hits.has(@chosen_a) and studio.bar.hits.has(@chosen_b)
live next: Pass? = studio.piece.next_together(@chosen_a, @chosen_b, player.pass)

// The letter that a pad wears while its hit is one of the pair.
pub fn letter_of(cell: Cell) -> Str? {
  if not studio.bar.hits.has(cell) { return none }
  if cell == @chosen_a { "A" } else if cell == @chosen_b { "B" } else { none }
}

// A choice whose pad is empty moves too, or the hit that slid onto that pad would take its letter.
pub fn follow(slide: Slide) {
  @chosen_a = slide.moved(@chosen_a)
  @chosen_b = slide.moved(@chosen_b)
}

pub view Meeting() {
  <section class="panel" aria-label="Coincidence">
    <h2>"When do two hits coincide?"</h2>
    <div class="pair">
      <HitPicker letter="A" cell={edit @chosen_a}/>
      <HitPicker letter="B" cell={edit @chosen_b}/>
    </div>
    <button disabled={@next is none} on.click={if @next is some(pass) { player.jump_to(pass) }}>
      <Icon name={icons.fast_forward}/>"Jump to their next meeting"
    </button>
    <p class="hint forecast">{forecast()}</p>
  </section>
}

fn forecast() -> Text {
  if not @is_complete { return "Choose two hits." }
  if @next is some(pass) {
    return "Both play in pass {pass.with_commas()}, {(pass - player.pass).with_noun("pass", "passes")} from here."
  }

  if studio.piece.next_together(@chosen_a, @chosen_b, 0) is some(pass) {
    "They first met in pass {pass}, and never do after the lead-in."
  } else {
    "They never play in the same pass. The full cycle was checked."
  }
}

view HitPicker(letter: Str, edit cell: Cell) {
  <div class="picker">
    <button
      class="plain letter"
      aria-label="Use the selected hit as {letter}"
      data-tip="Use the selected hit as {letter}"
      disabled={editor.selected is none}
      on.click={@cell = editor.selected else @cell}
    >
      {letter}
    </button>
    <select aria-label="Hit {letter}" value={edit @cell}>
      if not studio.bar.hits.has(@cell) { <option value={@cell}>"Choose…"</option> }
      for choice in studio.bar.order.sorted() { <option value={choice}>{name_of(choice)}</option> }
    </select>
  </div>
}
