import ./cells { cell_at, silence }

const second = Place { count: 2 }

fn sounding(cell: Cell) -> Sounding {
  var heard = silence
  heard[cell] = true
  heard
}

fn passes_allowed(condition: Condition) -> List<Int> {
  List
    .filled_by(13, i => i + 1)
    .filter(pass => condition.holds(0, Place { count: pass }, silence, silence))
}

test "counting conditions count passes from 1" {
  expect passes_allowed(:only(Count { turn: 3, period: 3 })) == [3, 6, 9, 12]
  expect passes_allowed(:only(Count { turn: 1, period: 4 })) == [1, 5, 9, 13]
  expect passes_allowed(:except(Count { turn: 6, period: 6 }))
    == [1, 2, 3, 4, 5, 7, 8, 9, 10, 11, 13]
}

test "listening conditions hear the right pass" (played_before: Bool, plays_now: Bool) {
  kick = cell_at(:kick, 8)
  before = if played_before { sounding(kick) } else { silence }
  now = if plays_now { sounding(kick) } else { silence }
  expect Condition.along_with(kick).holds(0, second, before, now) == plays_now
  expect Condition.unless(kick).holds(0, second, before, now) != plays_now
  expect Condition.after_hit(kick).holds(0, second, before, now) == played_before
  expect Condition.after_rest(kick).holds(0, second, before, now) != played_before
}

test "a silence is broken by any voice on the step before, and by nothing else" {
  hat = sounding(cell_at(:hat, 3))
  expect not Condition.after_silence.holds(4, second, silence, hat)
  expect Condition.after_silence.holds(each(3, 5), second, silence, hat)
  expect Condition.after_silence.holds(4, second, hat, silence)
}

test "the silence before the first step is at the end of the previous pass" {
  last = sounding(cell_at(:bell, 15))
  expect not Condition.after_silence.holds(0, second, last, silence)
  expect Condition.after_silence.holds(0, second, silence, last)
}
