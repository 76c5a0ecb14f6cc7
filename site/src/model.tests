// A slow, plain model of README.md's rules. It calls none of the code that it checks.
import ./cells { Cell }
import ./hits { Hits }

// Works backward from one hit in one pass, so it needs no order and no cycle.
pub fn plays(hits: Hits, cell: Cell, pass: Int) -> Bool {
  hit = hits.get(cell) else return false
  pass >= 1 and hit.conditions.all(condition => match condition {
    :only(count) => (pass - 1) % count.period + 1 == count.turn
    :except(count) => (pass - 1) % count.period + 1 != count.turn
    :along_with(other) => plays(hits, other, pass)
    :unless(other) => not plays(hits, other, pass)
    :after_hit(other) => plays(hits, other, pass - 1)
    :after_rest(other) => not plays(hits, other, pass - 1)
    :after_silence => {
      moment = pass * 16 + cell % 16 - 1
      not hits.any((other, _) => other % 16 == moment % 16 and plays(hits, other, moment / 16))
    }
  })
}

pub fn playing(hits: Hits, pass: Int) -> List<Cell> {
  hits.keys().filter(cell => plays(hits, cell, pass)).sorted()
}

pub fn cycle(hits: Hits) -> Int {
  var passes = 1
  for condition in hits.values().flat_map(hit => hit.conditions) {
    if condition is :only(count) | :except(count) {
      so_far = passes
      while passes % count.period != 0 { passes += so_far }
    }
  }

  passes
}

// The last pass that doesn't come again a cycle later. Each hit can delay that by one pass at most.
pub fn lead_in(hits: Hits) -> Int {
  passes(1, hits.size).last_where(it => playing(hits, it) != playing(hits, it + cycle(hits))) else 0
}

pub fn passes(first: Int, last: Int) -> List<Int> {
  List.filled_by(last - first + 1, i => first + i)
}
