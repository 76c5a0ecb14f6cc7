// Counts how often each hit and each distinct bar comes up in one cycle of a piece.
import ./cells { Cell, Sounding, cell_count }
import ./conditions { Pass }
import ./piece { Cycle, Piece, longest_cycle_of_counts, played_up_to }

pub const most_flags = 6

// One distinct way for the bar to sound. `times` is how often it comes in each cycle, so it's 0 for
// one that's only heard in the lead-in. `surprise` is higher the rarer its hits are.
pub data Variation { key first_pass: Pass, times: Int = 0, surprise: Int = 0 }

pub type Census {
  pub readonly variations: List<Variation>,
  pub readonly flagged: List<Variation>,
  pub readonly times_by_cell: List<Int>,
  // A position in `variations` for each pass, from pass 1 to the end of the first cycle.
  positions: List<Size>,
}

// The hits that you'd hear in a pass.
pub spec fn heard(piece: Piece, pass: Pass) -> [Cell] {
  piece.bar.order.filter(cell => played_up_to(piece.bar, pass)[cell])
}

// How often exactly these hits play, from the start of the cycle until just before `end`.
pub spec fn times_heard(piece: Piece, cells: [Cell], end: Pass) -> Int {
  range_list(piece.cycle_start, end).count(pass => heard(piece, pass) == cells)
}

pub spec fn times_played(piece: Piece, cell: Cell, end: Pass) -> Int {
  range_list(piece.cycle_start, end).count(pass => played_up_to(piece.bar, pass)[cell])
}

// Whether each bar before `end` is listed once, with the pass where it's first heard and its count.
pub spec fn is_tally(piece: Piece, variations: [Variation], positions: [Size], end: Pass) -> Bool {
  is_complete = positions.size == end - 1 and every pass in 1..end {
    variations.get(positions[pass - 1]) is some(it)
      and it.first_pass <= pass
      and heard(piece, it.first_pass) == heard(piece, pass)
  }

  is_counted = every it in variations {
    1 <= it.first_pass < end and it.times == times_heard(piece, heard(piece, it.first_pass), end)
  }

  is_distinct = every j in 0..variations.size {
    every i in 0..j {
      (earlier, later) = (variations[i].first_pass, variations[j].first_pass)
      earlier < later and heard(piece, earlier) != heard(piece, later)
    }
  }

  is_complete and is_counted and is_distinct
}

pub fn Census.of(piece: Piece) -> Census {
  spec end = piece.cycle_start + piece.cycle
  claim result.times_by_cell.size == cell_count
    and every cell: Cell { result.times_by_cell[cell] == times_played(piece, cell, end) }
  claim is_tally(piece, result.variations, result.positions, end)
  claim are_rarest(result.flagged, result.variations)

  times_by_cell = count_hits(piece)
  var variations = List<Variation>(), positions = List<Size>(), seen = Map<List<Cell>, Size>()
  for pass in 1..piece.last_new_pass() + 1 {
    invariant is_tally(piece, variations, positions, pass)
    invariant every cells, position in seen {
      position < variations.size and cells == heard(piece, variations[position].first_pass)
    }

    invariant every i in 0..variations.size {
      seen.get(heard(piece, variations[i].first_pass)) == i
    }

    cells = cells_sounding(piece, pass)
    position = seen.get(cells) else variations.size
    if position == variations.size {
      prove every earlier in 1..pass { heard(piece, earlier) != cells }
      prove times_heard(piece, cells, pass) == 0
      surprise = cells.sum(cell => surprise_of(times_by_cell[cell], piece.cycle))
      variations.push(Variation { first_pass: pass, surprise })
      seen[cells] = position
    }

    if pass >= piece.cycle_start { variations[position].times += 1 }
    positions.push(position)
  }

  Census { flagged: rarest(variations), variations, times_by_cell, positions }
}

// The pass has to be in the lead-in or the first cycle.
pub fn Census.variation_at(self, pass: Pass) -> Variation { @variations[@positions[pass - 1]] }

// The hits of a pass that don't play every time, with the rarest first.
pub fn Census.unusual_hits(self, piece: Piece, pass: Pass) -> List<Cell> {
  unusual = cells_sounding(piece, pass).filter(cell => @times_by_cell[cell] < piece.cycle)
  unusual.sorted_by(cell => (@times_by_cell[cell], cell))
}

fn cells_sounding(piece: Piece, pass: Pass) -> List<Cell> {
  claim result == heard(piece, pass)

  sounding = piece.at(pass)
  piece.bar.order.filter(cell => sounding[cell])
}

fn count_hits(piece: Piece) -> List<Int> {
  claim result.size == cell_count
  claim every cell: Cell {
    result[cell] == times_played(piece, cell, piece.cycle_start + piece.cycle)
  }

  var times = List.filled(cell_count, 0)
  for pass in piece.cycle_start..piece.last_new_pass() + 1 {
    sounding = piece.at(pass)
    for cell in 0..cell_count {
      if sounding[cell] { times[cell] += 1 }
    }
  }

  times
}

// A hit that plays half as often is twice as surprising. The scale is fine enough that rounding
// never makes two rates alike. Only the longest cycles get a finer one, since rounding can tip a
// tie, and older songs have to keep their flags.
fn surprise_of(times: Int, cycle: Cycle) -> Int {
  square = longest_cycle_of_counts * longest_cycle_of_counts
  scale = if cycle <= longest_cycle_of_counts { square } else { 2 * square }
  if times == 0 { 2 * scale } else { scale / times }
}

pub proof fn rarer_hit_is_more_surprising(fewer: Int, more: Int, cycle: Cycle) {
  require 0 <= fewer < more <= cycle
  claim surprise_of(fewer, cycle) > surprise_of(more, cycle) > 0
}

pub proof fn lead_in_hit_counts_double(cycle: Cycle) {
  claim surprise_of(0, cycle) == 2 * surprise_of(1, cycle)
}

// A variation is only rare if some other is more common.
pub spec fn is_rare(variation: Variation, all: [Variation]) -> Bool {
  all.has(variation) and any other in all { other.times > variation.times }
}

// Ties go to the variation with the rarer hits, and then to the earlier one.
pub spec fn outranks(one: Variation, other: Variation) -> Bool {
  if one.times != other.times { return one.times < other.times }
  if one.surprise != other.surprise { return one.surprise > other.surprise }
  one.first_pass < other.first_pass
}

// The flags are rare bars in order, and a rare bar is only left out for six that outrank it.
pub spec fn are_rarest(flagged: [Variation], all: [Variation]) -> Bool {
  flagged.size <= most_flags
    and (every it in flagged { is_rare(it, all) })
    and (every i in 1..flagged.size { outranks(flagged[i - 1], flagged[i]) })
    and (every other in all {
      if is_rare(other, all) and not flagged.has(other) {
        flagged.size == most_flags and every it in flagged { outranks(it, other) }
      }
    })
}

fn rarest(variations: [Variation]) -> List<Variation> {
  proved require every j in 0..variations.size {
    every i in 0..j { variations[i].first_pass != variations[j].first_pass }
  }

  claim are_rarest(result, variations)

  most = variations.map(it => it.times).max() else 0
  rare = variations.filter(it => it.times < most)
  ranked = rare.sorted_by(it => (it.times, -it.surprise, it.first_pass))
  ranked[..min(ranked.size, most_flags)]
}
