// Lines over the grid, between the selected hit and the hits that it hears or that hear it.
import ./cells { Cell, step_count, step_of, voice_count, voice_of }
import ./editor
import ./hits { depends_on }
import ./layout
import ./studio

// A folded grid has a row of step numbers between its halves.
live columns = if layout.is_narrow { step_count / 2 } else { step_count }
live rows = if layout.is_narrow { 2 * voice_count + 1 } else { voice_count }

pub view Wires() {
  <svg viewBox="0 0 {@columns} {@rows}" preserveAspectRatio="none" aria-hidden="true">
    if editor.attempt is :refused(circle) {
      for i, cell in circle.cells key i {
        <path class="wire circle" d={curve(cell, circle.cells[(i + 1) % circle.cells.size])}/>
      }
    } else if editor.selected is some(cell) {
      for other in studio.bar.order {
        if depends_on(studio.bar.hits, cell, other) {
          <path class="wire hears" d={curve(cell, other)}/>
        }
        if depends_on(studio.bar.hits, other, cell) {
          <path class="wire heard" d={curve(other, cell)}/>
        }
      }
    }
  </svg>
}

// A wire sags like a cable, and is plugged in at a pad's corner, so as not to cover its marks.
fn curve(from: Cell, to: Cell) -> Text {
  ((x1, y1), (x2, y2)) = (socket(from), socket(to))
  "M{x1} {y1}Q{(x1 + x2) / 2.0} {max(y1, y2) + 0.5} {x2} {y2}"
}

fn socket(cell: Cell) -> (F64, F64) {
  row = step_of(cell) / @columns * (voice_count + 1) + Int(voice_of(cell))
  (F64(step_of(cell) % @columns) + 0.125, F64(row) + 0.75)
}
