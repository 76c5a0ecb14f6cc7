// Counts how often each hit and each distinct bar comes up in one cycle of a piece.
import ./cells { Cell, Sounding, cell_count }
import ./conditions { Pass }
import ./piece { Piece, longest_cycle }

pub const most_flags = 6

// One distinct way for the bar to sound. `times` is how often it comes in each cycle, so it's 0 for
// one that's only heard in the lead-in. `surprise` is higher the rarer its hits are.
pub data Variation { key first_pass: Pass, times: Int = 0, surprise: Int = 0 }

pub type Census {
  pub readonly variations: List<Variation>,
  pub readonly flagged: List<Variation>,
  pub readonly times_by_cell: List<Int>,
  // A position in `variations` for each pass, from pass 1 to the end of the first cycle.
  positions: List<Size>,
}

pub fn Census.of(piece: Piece) -> Census {
  times_by_cell = count_hits(piece)
  var variations = List<Variation>(), positions = List<Size>(), seen = Map<List<Cell>, Size>()
  for pass in 1..=piece.last_new_pass() {
    cells = cells_sounding(piece, pass)
    position = seen.get(cells) else variations.size
    if position == variations.size {
      surprise = cells.sum(cell => surprise_of(times_by_cell[cell]))
      variations.push(Variation { first_pass: pass, surprise })
      seen[cells] = position
    }

    if pass >= piece.cycle_start { variations[position].times += 1 }
    positions.push(position)
  }

  Census { flagged: rarest(candidates(variations)), variations, times_by_cell, positions }
}

// The pass has to be in the lead-in or the first cycle.
pub fn Census.variation_at(self, pass: Pass) -> Variation { @variations[@positions[pass - 1]] }

// The hits of a pass that don't play every time, with the rarest first.
pub fn Census.unusual_hits(self, piece: Piece, pass: Pass) -> List<Cell> {
  unusual = cells_sounding(piece, pass).filter(cell => @times_by_cell[cell] < piece.cycle)
  unusual.sorted_by(cell => (@times_by_cell[cell], cell))
}

fn cells_sounding(piece: Piece, pass: Pass) -> List<Cell> {
  sounding = piece.at(pass)
  piece.bar.order.filter(cell => sounding[cell])
}

fn count_hits(piece: Piece) -> List<Int> {
  var times = List.filled(cell_count, 0)
  for pass in piece.cycle_start..=piece.last_new_pass() {
    for cell in cells_sounding(piece, pass) { times[cell] += 1 }
  }

  times
}

// A hit that plays half as often is twice as surprising. The scale is fine enough that rounding
// never makes two rates alike.
fn surprise_of(times: Int) -> Int {
  scale = longest_cycle * longest_cycle
  if times == 0 { 2 * scale } else { scale / times }
}

pub proof fn rarer_hit_is_more_surprising(fewer: Int, more: Int) {
  require 0 <= fewer < more <= longest_cycle
  claim surprise_of(fewer) > surprise_of(more) > 0
}

// A variation is only rare if some other is more common.
fn candidates(variations: [Variation]) -> List<Variation> {
  most = variations.map(it => it.times).max() else 0
  variations.filter(it => it.times < most)
}

// Ties go to the variation with the rarer hits, and then to the earlier one.
fn rarest(variations: [Variation]) -> List<Variation> {
  claim result.size == min(variations.size, most_flags)
  claim every flagged in result { variations.has(flagged) }
  claim every flagged in result {
    every other in variations { result.has(other) or flagged.times <= other.times }
  }

  ranked = variations.sorted_by(it => (it.times, -it.surprise))
  ranked[..min(ranked.size, most_flags)]
}
