// Which hit is chosen, and the edits that can be made to it.
import ./cells { Cell, cell_at }
import ./hits { Hit }
import ./studio

var chosen: Cell? = cell_at(:kick, 0)

pub live selected: Cell? = if @chosen is some(cell) and studio.bar.hits.has(cell) {
  cell
} else {
  none
}

pub fn select(cell: Cell) { @chosen = cell }

pub fn press(cell: Cell) {
  if not studio.bar.hits.has(cell) { studio.put(cell, Hit {}) }
  select(cell)
}

pub fn remove(cell: Cell) { studio.put(cell, none) }
