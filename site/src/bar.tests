import ./sample_bars { bar_of, bell, except, hat, kick, only, snare }

test "a hit can listen to one that comes later in the bar" {
  bar = bar_of([(kick, [:unless(bell)]), (bell, [only(2, 2)])])
  (first, second) = (bar.play(1, silence), bar.play(2, silence))
  expect first[kick] and not first[bell]
  expect second[bell] and not second[kick]
}

test "a hit needs all of its conditions" {
  bar = bar_of([(kick, [only(3, 3), except(6, 6)])])
  expect [2, 3, 6, 9].map(pass => bar.play(pass, silence)[kick]) == [false, true, false, true]
}

test "an empty cell never sounds" {
  now = bar_of([(kick, [:along_with(bell)]), (snare, [:unless(bell)])]).play(1, silence)
  expect now[snare] and now.count(it => it) == 1
}

test "a hit can't listen to itself, even in the pass before" {
  expect bar_of([(kick, [each(:unless(kick), :after_rest(kick))])]) fails Circle { cells: [kick] }
}

test "a circle is named without the hits that only lead to it" {
  expect bar_of([
    (kick, [:unless(snare)]),
    (snare, [:after_hit(bell)]),
    (bell, [:along_with(snare)]),
  ]) fails Circle { cells: [snare, bell] }
}

test "waiting for a silence depends on the hits of the step before" {
  expect bar_of([(hat, [:after_silence]), (snare, [:unless(hat)])]) fails Circle {
    cells: [hat, snare],
  }

  expect bar_of([(kick, [:after_silence]), (bell, [:unless(kick)])]) fails Circle {
    cells: [kick, bell],
  }
}

test "two paths to the same hit aren't a circle" {
  bar = bar_of([
    (kick, [:unless(snare), :unless(hat)]),
    (snare, [:unless(bell)]),
    (hat, [:unless(bell)]),
    (bell, []),
  ])
  expect bar.play(1, silence)[kick]
}
