// Lays a piece out as rows of small bars, and draws them as a few long SVG paths.
import ./cells { Cell, step_of, voice_of }
import ./conditions { Pass }
import ./piece { Piece, played_up_to }

pub const tile_width = 40
pub const tile_height = 32

// The room at the left for each row's number, and at the top for the first row's flags.
pub const left_margin = 36
const top_margin = 8

// A short cycle is repeated to fill at least this much of the map.
const fewest_passes = 240

pub type Atlas { pub readonly columns: Int, pub readonly rows: Int }
  claim (@columns == 12 or @columns == 24 or @columns == 30) and @rows >= 1

// All the widths are multiples of 6, so that the commonest counts line up in stripes.
pub fn Atlas.of(piece: Piece, is_narrow: Bool) -> Atlas {
  claim result.last_pass() >= piece.last_new_pass()

  passes = max(piece.last_new_pass(), fewest_passes)
  columns = if is_narrow { 12 } else if passes <= 360 { 24 } else { 30 }
  Atlas { columns, rows: passes.ceil_div(columns) }
}

pub fn Atlas.last_pass(self) -> Int { @columns * @rows }

pub fn Atlas.width(self) -> Int { left_margin + @columns * tile_width }

pub fn Atlas.height(self) -> Int { top_margin + @rows * tile_height }

// A pass that's off the map is marked at the one that it repeats.
pub fn Atlas.mark_for(self, piece: Piece, pass: Pass) -> Pass {
  require pass >= 1 and @last_pass() >= piece.last_new_pass()
  claim 1 <= result <= @last_pass() and (result == pass or pass > @last_pass())
  claim played_up_to(piece.bar, result) == played_up_to(piece.bar, pass)
  claim (pass - result) % piece.cycle == 0

  if pass <= @last_pass() { pass } else { piece.original_of(pass) }
}

// The top left corner of a pass's tile.
pub fn Atlas.corner(self, pass: Pass) -> (Int, Int) {
  (
    left_margin + (pass - 1) % @columns * tile_width,
    top_margin + (pass - 1) / @columns * tile_height,
  )
}

pub fn Atlas.pass_at(self, x: Int, y: Int) -> Pass? {
  // A click never leads to any pass but the one whose tile it's on.
  claim if result is some(pass) {
    1 <= pass <= @last_pass()
      and 0 <= x - @corner(pass).0 < tile_width
      and 0 <= y - @corner(pass).1 < tile_height
  }

  // And every point of a tile leads there.
  claim every pass in 1..=@last_pass() {
    if 0 <= x - @corner(pass).0 < tile_width and 0 <= y - @corner(pass).1 < tile_height {
      result == pass
    }
  }

  if not (left_margin <= x < @width() and top_margin <= y < @height()) { return none }
  (y - top_margin) / tile_height * @columns + (x - left_margin) / tile_width + 1
}

// A rectangle for each pass that's wanted.
pub fn Atlas.tiles(self, is_wanted: fn(Pass) -> Bool) -> Text {
  var path = ""
  for pass in 1..=@last_pass() {
    if not is_wanted(pass) { continue }
    (x, y) = @corner(pass)
    path.add("M{x + 2} {y + 2}h{tile_width - 4}v{tile_height - 4}H{x + 2}z")
  }

  path
}

// A short stroke for each time that a hit sounds.
pub fn Atlas.strokes(self, piece: Piece, cell: Cell) -> Text {
  var path = ""
  for pass in 1..=@last_pass() {
    if not piece.at(pass)[cell] { continue }
    (x, y) = @corner(pass)
    path.add("M{x + 5 + 2 * step_of(cell)} {y + 4 + 3 * Int(voice_of(cell))}v3")
  }

  path
}

// Rarer hits are drawn more boldly, so that what makes a bar different stands out.
pub type Weight = usual | occasional | rare

pub fn weight_of(times: Int, cycle: Int) -> Weight {
  if times * 5 <= cycle { :rare } else if times * 2 <= cycle { :occasional } else { :usual }
}
