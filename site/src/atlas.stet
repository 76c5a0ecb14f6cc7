// Lays a piece out as rows of small bars, and draws them as a few long SVG paths.
import ./cells { Cell, step_of, voice_of }
import ./conditions { Pass }
import ./piece { Piece, played_up_to }
import ./sections { Section, place_of }

pub const tile_width = 40
pub const tile_height = 32

// The room at the left for each row's number, and at the top for the first row's flags.
pub const left_margin = 36
const top_margin = 8

// The room over each row for the names of its sections, which have to clear its flags.
pub const band_height = 26

// A short cycle is repeated to fill at least this much of the map.
const fewest_passes = 240

pub type Atlas { pub readonly columns: Int, pub readonly rows: Int, has_bands: Bool }
  claim (@columns == 12 or @columns == 24 or @columns == 30) and @rows >= 1

// All the widths are multiples of 6, so that the commonest counts line up in stripes.
pub fn Atlas.of(piece: Piece, is_narrow: Bool) -> Atlas {
  claim result.last_pass() >= piece.last_new_pass()

  passes = max(piece.last_new_pass(), fewest_passes)
  columns = if is_narrow { 12 } else if passes <= 360 { 24 } else { 30 }
  Atlas { columns, rows: passes.ceil_div(columns), has_bands: not piece.bar.sections.is_empty() }
}

pub fn Atlas.last_pass(self) -> Int { @columns * @rows }

pub fn Atlas.width(self) -> Int { left_margin + @columns * tile_width }

pub fn Atlas.height(self) -> Int { top_margin + @rows * (@band() + tile_height) }

fn Atlas.band(self) -> Int {
  if @has_bands { band_height } else { 0 }
}

// A pass that's off the map is marked at the one that it repeats.
pub fn Atlas.mark_for(self, piece: Piece, pass: Pass) -> Pass {
  require pass >= 1 and @last_pass() >= piece.last_new_pass()
  claim 1 <= result <= @last_pass() and (result == pass or pass > @last_pass())
  claim played_up_to(piece.bar, result) == played_up_to(piece.bar, pass)
  claim (pass - result) % piece.cycle == 0

  if pass <= @last_pass() { pass } else { piece.original_of(pass) }
}

// The top left corner of a pass's tile.
pub fn Atlas.corner(self, pass: Pass) -> (Int, Int) {
  (
    left_margin + (pass - 1) % @columns * tile_width,
    top_margin + @band() + (pass - 1) / @columns * (@band() + tile_height),
  )
}

pub fn Atlas.pass_at(self, x: Int, y: Int) -> Pass? {
  // A click never leads to any pass but the one whose tile it's on.
  claim if result is some(pass) {
    1 <= pass <= @last_pass()
      and 0 <= x - @corner(pass).0 < tile_width
      and 0 <= y - @corner(pass).1 < tile_height
  }

  // And every point of a tile leads there.
  claim every pass in 1..=@last_pass() {
    if 0 <= x - @corner(pass).0 < tile_width and 0 <= y - @corner(pass).1 < tile_height {
      result == pass
    }
  }

  if not (left_margin <= x < @width() and top_margin <= y < @height()) { return none }
  row_height = @band() + tile_height
  if (y - top_margin) % row_height < @band() { return none }
  (y - top_margin) / row_height * @columns + (x - left_margin) / tile_width + 1
}

// A section's passes in one row. `is_start` is false if it goes on from the row above.
pub data Stretch { key first_pass: Pass, passes: Int, title: Text, is_start: Bool }

pub fn Atlas.stretches(self, sections: [Section]) -> List<Stretch> {
  var found = List<Stretch>(), pass: Pass = 1
  while pass <= @last_pass() {
    place = place_of(sections, pass)
    section = place.section else break
    position = sections.find(section) else panic("a place is in one of the sections")
    passes = min(section.length - place.nth + 1, @columns - (pass - 1) % @columns)
    found.push(Stretch {
      first_pass: pass,
      passes,
      title: section.title(position),
      is_start: place.nth == 1,
    })

    pass += passes
  }

  found
}

// A rectangle for each pass that's wanted.
pub fn Atlas.tiles(self, is_wanted: fn(Pass) -> Bool) -> Text {
  var path = ""
  for pass in 1..=@last_pass() {
    if not is_wanted(pass) { continue }
    (x, y) = @corner(pass)
    path.add("M{x + 2} {y + 2}h{tile_width - 4}v{tile_height - 4}H{x + 2}z")
  }

  path
}

// A short stroke for each time that a hit sounds.
pub fn Atlas.strokes(self, piece: Piece, cell: Cell) -> Text {
  var path = ""
  for pass in 1..=@last_pass() {
    if not piece.at(pass)[cell] { continue }
    (x, y) = @corner(pass)
    path.add("M{x + 5 + 2 * step_of(cell)} {y + 4 + 3 * Int(voice_of(cell))}v3")
  }

  path
}

// Rarer hits are drawn more boldly, so that what makes a bar different stands out.
pub type Weight = usual | occasional | rare

pub fn weight_of(times: Int, cycle: Int) -> Weight {
  if times * 5 <= cycle { :rare } else if times * 2 <= cycle { :occasional } else { :usual }
}
