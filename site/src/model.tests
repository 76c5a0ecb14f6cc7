// A slow, plain model of README.md's rules. It calls none of the code that it checks.
import ./bar { Bar }
import ./cells { Cell }
import ./hits { Hit, Hits }

// Which section a pass is in, by its position, and how many of that section's passes came before.
pub fn locate(bar: Bar, pass: Int) -> (Int, Int)? {
  if bar.sections.is_empty() { return none }
  var position = 0, gone = (pass - 1) % cycle(bar)
  while gone >= bar.sections[position].length {
    gone -= bar.sections[position].length
    position += 1
  }

  (position, gone)
}

// How many passes have been counted before this one.
pub fn counted(bar: Bar, pass: Int) -> Int {
  (position, gone) = locate(bar, pass) else return pass - 1
  if position == 0 or not bar.sections[position].keeps_counting { return gone }
  gone + 1 + counted(bar, pass - gone - 1)
}

pub fn is_off(bar: Bar, cell: Cell, pass: Int) -> Bool {
  (position, _) = locate(bar, pass) else return false
  bar.sections[position].voices_off / 2.pow(cell / 16) % 2 == 1
}

// Works backward from one hit in one pass, so it needs no order and no cycle.
pub fn plays(bar: Bar, cell: Cell, pass: Int) -> Bool {
  hit = bar.hits.get(cell) else return false
  pass >= 1 and not is_off(bar, cell, pass) and hit.conditions.all(condition => match condition {
    :only(count) => counted(bar, pass) % count.period + 1 == count.turn
    :except(count) => counted(bar, pass) % count.period + 1 != count.turn
    :along_with(other) => plays(bar, other, pass)
    :unless(other) => not plays(bar, other, pass)
    :after_hit(other) => plays(bar, other, pass - 1)
    :after_rest(other) => not plays(bar, other, pass - 1)
    :after_silence => {
      moment = pass * 16 + cell % 16 - 1
      not bar.hits.any((other, _) => other % 16 == moment % 16 and plays(bar, other, moment / 16))
    }
    :only_in(ticks) => locate(bar, pass) is some((position, _))
      and ticks.bits / 2.pow(bar.sections[position].id) % 2 == 1
    :section_start => locate(bar, pass) is some((_, 0))
    :section_end => locate(bar, pass + 1) is some((_, 0))
  })
}

pub fn playing(bar: Bar, pass: Int) -> List<Cell> {
  bar.hits.keys().filter(cell => plays(bar, cell, pass)).sorted()
}

pub fn cycle(bar: Bar) -> Int {
  if not bar.sections.is_empty() { return bar.sections.sum(it => it.length) }
  var passes = 1
  for condition in bar.hits.values().flat_map(hit => hit.conditions) {
    if condition is :only(count) | :except(count) {
      so_far = passes
      while passes % count.period != 0 { passes += so_far }
    }
  }

  passes
}

// The last pass that doesn't come again a cycle later. Each hit can delay that by one pass at most.
pub fn lead_in(bar: Bar) -> Int {
  passes(1, bar.hits.size).last_where(it => playing(bar, it) != playing(bar, it + cycle(bar)))
    else 0
}

pub fn passes(first: Int, last: Int) -> List<Int> {
  List.filled_by(last - first + 1, i => first + i)
}

// The hits after a row, counted from the top, has gone so many steps to the right.
pub fn slid(hits: Hits, row: Int, steps: Int) -> Hits {
  var pads = List.filled_by(128, cell => cell)
  for _ in 0..steps { pads.insert(row * 16 + 15, pads.remove(row * 16)) }

  var found: Hits = Map()
  for cell, hit in hits {
    found[pads[cell]] = Hit {
      note: hit.note,
      conditions: hit.conditions.map(condition => match condition {
        :along_with(other) => :along_with(pads[other])
        :unless(other) => :unless(pads[other])
        :after_hit(other) => :after_hit(pads[other])
        :after_rest(other) => :after_rest(pads[other])
        else => condition
      }),
    }
  }

  found
}

// Whether the hit at `cell` has a condition that `other` has a say in.
pub fn hears(hits: Hits, cell: Cell, other: Cell) -> Bool {
  hits[cell].conditions.any(condition => match condition {
    :along_with(named) | :unless(named) | :after_hit(named) | :after_rest(named) => named == other
    :after_silence => (other + 1) % 16 == cell % 16
    else => false
  })
}

// Takes away the hits that hear none of the rest, until just circles and their listeners are left.
pub fn has_circle(hits: Hits) -> Bool {
  var left = hits.keys()
  for _ in 0..hits.size {
    left = left.filter(cell => left.any(other => hears(hits, cell, other)))
  }

  not left.is_empty()
}
