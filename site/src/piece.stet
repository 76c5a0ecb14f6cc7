// The endless piece that a bar implies. It has a short lead-in, while the hits that listen to the
// pass before settle down, and then one cycle that repeats for ever.
import ./bar { Bar, fires_alike }
import ./cells { Cell, Sounding, silence, voice_of }
import ./conditions { Pass }
import ./sections { longest_section, most_sections, total_length }

// Every period from 2 to 8 divides this.
pub const longest_cycle_of_counts = 840
pub const longest_cycle = most_sections * longest_section

pub type Cycle = Int where 1 <= it <= longest_cycle

// What you'd hear in a pass if you sat through all of those before it.
pub spec fn played_up_to(bar: Bar, pass: Pass) -> Sounding {
  if pass == 0 { silence } else { bar.play(pass, played_up_to(bar, pass - 1)) }
}

// `passes` runs from pass 0 to the end of the first cycle.
pub type Piece {
  pub readonly bar: Bar,
  pub readonly cycle: Cycle,
  pub readonly cycle_start: Size,
  passes: List<Sounding>,
}
  claim @cycle_start >= 1 and @passes.size == @cycle_start + @cycle
  claim @bar.comes_round_in(@cycle)
  claim @bar.sections.is_empty() or @cycle == total_length(@bar.sections)
  claim every pass in 0..@passes.size { @passes[pass] == played_up_to(@bar, pass) }
  claim played_up_to(@bar, @passes.size) == played_up_to(@bar, @cycle_start)

// Plays the bar until a pass is the same as the one a whole cycle before it.
pub fn Piece.of(take bar: Bar) -> Piece {
  claim identical(result.bar, bar)
  claim terminates

  // The cycle and the lead-in are no longer than they have to be.
  claim every fewer in 1..result.cycle { not bar.comes_round_in(fewer) }
  claim every pass in 1..result.cycle_start {
    played_up_to(bar, pass) != played_up_to(bar, pass + result.cycle)
  }

  cycle = cycle_of(bar)
  var passes: List<Sounding> = [silence]
  loop {
    invariant every pass in 0..passes.size { passes[pass] == played_up_to(bar, pass) }

    decreases cycle + bar.order.size + 1 - passes.size

    next = bar.play(passes.size, passes[passes.size - 1])
    if passes.size > cycle and next == passes[passes.size - cycle] {
      return Piece { bar, cycle, cycle_start: passes.size - cycle, passes }
    }

    prove passes.size <= cycle + bar.order.size by {
      if passes.size > cycle + bar.order.size {
        start_is_forgotten(bar, passes.size - cycle, passes.size, bar.order.size)
      }
    }

    passes.push(next)
  }
}

// The fewest passes after which the bar's sections, or else all of its counts, line up again.
fn cycle_of(bar: Bar) -> Cycle {
  claim bar.comes_round_in(result)
  claim if not bar.sections.is_empty() { result == total_length(bar.sections) }
  claim every fewer in 1..result { not bar.comes_round_in(fewer) }

  if not bar.sections.is_empty() { return total_length(bar.sections) }
  for passes in 1..longest_cycle_of_counts {
    if bar.comes_round_in(passes) { return passes }
  }

  longest_cycle_of_counts
}

// The last pass of the first cycle. Nothing new happens after it.
pub fn Piece.last_new_pass(self) -> Pass {
  claim result == @cycle_start + @cycle - 1

  @passes.size - 1
}

// How many passes make the track. That's the sections once through, or with none, all that's new.
pub fn Piece.track_length(self) -> Pass {
  claim result == track_end(self) - 1

  if @bar.sections.is_empty() { @last_new_pass() } else { @cycle }
}

// The first pass that isn't in the track.
pub spec fn track_end(piece: Piece) -> Int {
  if piece.bar.sections.is_empty() {
    piece.cycle_start + piece.cycle
  } else {
    1 + piece.bar.sections.sum(it => it.length)
  }
}

// The pass in the lead-in or the first cycle that this one repeats.
pub fn Piece.original_of(self, pass: Pass) -> Pass {
  claim result <= @last_new_pass() and played_up_to(@bar, result) == played_up_to(@bar, pass)
  claim if pass <= @last_new_pass() { result == pass } else { result >= @cycle_start }
  claim (pass - result) % @cycle == 0

  if pass < @cycle_start { return pass }
  original = @cycle_start + (pass - @cycle_start) % @cycle
  proof repeats_for_ever(self, original, pass, (pass - @cycle_start) / @cycle)
  original
}

// Jumps straight to a pass, however far away it is.
pub fn Piece.at(self, pass: Pass) -> read Sounding {
  claim result == played_up_to(@bar, pass)

  @passes[@original_of(pass)]
}

// The next pass in which both hits sound, or none if they never do again.
pub fn Piece.next_together(self, one: Cell, other: Cell, after: Pass) -> Pass? {
  claim if result is some(found) { found > after and are_together(@bar, one, other, found) }
  claim every pass: Pass {
    if pass > after and are_together(@bar, one, other, pass) {
      result is some(found) and found <= pass
    }
  }

  last = max(after, @cycle_start - 1) + @cycle
  for pass in after + 1..=last {
    sounding = @at(pass)
    if sounding[one] and sounding[other] { return pass }
  }

  prove every pass: Pass {
    if pass > after { not are_together(@bar, one, other, pass) }
  } by {
    if pass > after { stay_apart(self, one, other, after, last, pass) }
  }

  none
}

pub fn Piece.next_time(self, cell: Cell, after: Pass) -> Pass? { @next_together(cell, cell, after) }

pub fn Piece.is_impossible(self, cell: Cell) -> Bool {
  claim result == every pass: Pass { not played_up_to(@bar, pass)[cell] }

  @next_time(cell, 0) is none
}

pub fn Piece.impossible_hits(self) -> List<Cell> {
  claim every cell: Cell {
    result.has(cell)
      == (@bar.hits.has(cell) and every pass: Pass { not played_up_to(@bar, pass)[cell] })
  }

  @bar.order.filter(cell => @is_impossible(cell)).sorted()
}

pub spec fn are_together(bar: Bar, one: Cell, other: Cell, pass: Pass) -> Bool {
  played_up_to(bar, pass)[one] and played_up_to(bar, pass)[other]
}

// Wherever you land, no hit sounds against its conditions, and none is dropped that meets them.
pub proof fn every_pass_obeys(piece: Piece, pass: Pass) {
  require pass >= 1
  claim piece.bar.is_obeyed(pass, piece.at(pass - 1), piece.at(pass))
}

// Whatever its conditions, no hit sounds in a section that has its voice off.
pub proof fn voice_that_is_off_is_silent(piece: Piece, cell: Cell, pass: Pass) {
  require piece.bar.place_of(pass).section is some(section) and section.is_off(voice_of(cell))
  claim not piece.at(pass)[cell]

  // Pass 0 is silent, and in any other a hit only sounds if it fires.
  if pass >= 1 { every_pass_obeys(piece, pass) }
}

// Two hits that don't meet in one whole cycle never meet after it.
proof fn stay_apart(piece: Piece, one: Cell, other: Cell, after: Pass, last: Pass, pass: Pass) {
  require pass > after and last == max(after, piece.cycle_start - 1) + piece.cycle
  require every seen: Pass {
    if after < seen <= last { not are_together(piece.bar, one, other, seen) }
  }

  claim not are_together(piece.bar, one, other, pass)
  decreases pass

  if pass > last {
    repeats(piece, pass)
    stay_apart(piece, one, other, after, last, pass - piece.cycle)
  }
}

proof fn repeats_for_ever(piece: Piece, original: Pass, pass: Pass, laps: Int) {
  require original >= piece.cycle_start and laps >= 0 and pass == original + laps * piece.cycle
  claim played_up_to(piece.bar, pass) == played_up_to(piece.bar, original)
  decreases laps

  if laps > 0 {
    repeats(piece, pass)
    repeats_for_ever(piece, original, pass - piece.cycle, laps - 1)
  }
}

// Once one pass has repeated, so does the next, since it starts from the same counts and sounds.
proof fn repeats(piece: Piece, pass: Pass) {
  require pass >= piece.cycle_start + piece.cycle
  claim played_up_to(piece.bar, pass) == played_up_to(piece.bar, pass - piece.cycle)
  decreases pass

  if pass > piece.cycle_start + piece.cycle {
    repeats(piece, pass - 1)
    before = played_up_to(piece.bar, pass - 1)
    plays_alike(piece.bar, pass - piece.cycle, pass, before, piece.bar.order.size)
  }
}

// Whether two passes agree about the first `size` hits to be decided.
spec fn agree(bar: Bar, one: Sounding, other: Sounding, size: Size) -> Bool {
  every i in 0..min(size, bar.order.size) { one[bar.order[i]] == other[bar.order[i]] }
}

proof fn plays_alike(bar: Bar, pass: Pass, later: Pass, before: Sounding, size: Size) {
  require later >= pass and bar.comes_round_in(later - pass) and size <= bar.order.size
  claim agree(bar, bar.play(pass, before), bar.play(later, before), size)
  claim if size == bar.order.size { bar.play(pass, before) == bar.play(later, before) }

  if size > 0 {
    plays_alike(bar, pass, later, before, size - 1)
    now = bar.play(pass, before)
    fires_alike(bar, bar.order[size - 1], pass, before, now, later, before, bar.play(later, before))
  }
}

// With each pass, at least one more hit forgets how the piece began. So the lead-in has to end.
proof fn start_is_forgotten(bar: Bar, pass: Pass, later: Pass, size: Size) {
  require later >= pass >= size and bar.comes_round_in(later - pass) and size <= bar.order.size
  claim agree(bar, played_up_to(bar, pass), played_up_to(bar, later), size)
  claim if size == bar.order.size { played_up_to(bar, pass) == played_up_to(bar, later) }
  decreases size

  if size > 0 {
    start_is_forgotten(bar, pass, later, size - 1)
    start_is_forgotten(bar, pass - 1, later - 1, size - 1)
    fires_alike(
      bar,
      bar.order[size - 1],
      pass,
      played_up_to(bar, pass - 1),
      played_up_to(bar, pass),
      later,
      played_up_to(bar, later - 1),
      played_up_to(bar, later),
    )
  }
}
