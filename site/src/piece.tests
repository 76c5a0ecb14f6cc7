import ./conditions { Condition }
import ./model
import ./random_songs { random_song, random_track }
import ./sample_bars { bar_of, bell, except, hat, kick, only, snare }

test "an empty bar is one silent pass, over and over" {
  piece = Piece.of(Bar.empty())
  expect (piece.cycle, piece.last_new_pass()) == (1, 1)
  expect piece.at(999_999_999) == silence
}

test "the cycle is as long as it takes the counts to line up" {
  piece = Piece.of(bar_of([(kick, [only(4, 4)]), (snare, [except(6, 6)])]))
  expect (piece.cycle_start, piece.cycle) == (1, 12)
  expect [12, 13, 30].map(pass => piece.original_of(pass)) == [12, 1, 6]
}

test "a hit that plays only on the very last pass of the longest cycle is possible" {
  piece = Piece.of(bar_of([(kick, [only(3, 3), only(5, 5), only(7, 7), only(8, 8)])]))
  expect not piece.is_impossible(kick)
  expect piece.next_time(kick, 0) == 840
  expect piece.next_time(kick, 840) == 1680
}

test "a hit that needs an odd pass and an even one is impossible" {
  piece = Piece.of(bar_of([(kick, [only(1, 2)]), (snare, [only(4, 4), :along_with(kick)])]))
  expect piece.is_impossible(snare) and not piece.is_impossible(kick)
}

test "a hit that plays only in the lead-in is possible, but never comes back" {
  piece = Piece.of(bar_of([(kick, []), (snare, [:after_rest(kick)]), (hat, [:after_hit(snare)])]))
  expect (piece.cycle_start, piece.cycle) == (3, 1)
  expect not piece.is_impossible(hat)
  expect piece.next_time(hat, 0) == 2
  expect piece.next_time(hat, 2) is none
}

test "two hits coincide when both of their counts come up" {
  piece = Piece.of(bar_of([(kick, [only(2, 5)]), (snare, [only(3, 7)]), (bell, [:unless(kick)])]))
  expect piece.next_together(kick, snare, 1) == 17
  expect piece.next_together(kick, snare, 17) == 52
  expect piece.next_together(kick, bell, 0) is none
}

// Points a generated condition at one of a few hits, so that they really do listen to each other.
fn aimed(condition: Condition, targets: [Cell]) -> Condition {
  if targets.is_empty() { return condition }
  match condition {
    :along_with(cell) => :along_with(targets[cell % targets.size])
    :unless(cell) => :unless(targets[cell % targets.size])
    :after_hit(cell) => :after_hit(targets[cell % targets.size])
    :after_rest(cell) => :after_rest(targets[cell % targets.size])
    else => condition
  }
}

test "jumping agrees with playing for three cycles" (
  a: Condition,
  b: Condition,
  c: Condition,
  d: Condition,
) {
  bar = bar_of([
    (kick, [except(3, 3)]),
    (snare, [aimed(a, [kick])]),
    (hat, [aimed(b, [kick, snare]), aimed(c, [snare])]),
    (bell, [aimed(d, [snare, hat])]),
  ])
  piece = Piece.of(bar)
  expect piece.cycle_start <= 4
  var heard = silence
  for pass in 1..=3 * piece.last_new_pass() {
    heard = bar.play(pass, heard)
    expect piece.at(pass) == heard
  }
}

test "any piece agrees with the model, near its start and far from it" (seed: u32, far: u32) {
  piece = Piece.of(each(random_song(seed), random_track(seed)).bar)
  hits = piece.bar.hits
  expect (piece.cycle_start - 1, Int(piece.cycle))
    == (model.lead_in(piece.bar), model.cycle(piece.bar))
  for pass in model.passes(1, 2 * piece.last_new_pass()) + [Int(far)] {
    expect hits.keys().filter(cell => piece.at(pass)[cell]).sorted()
      == model.playing(piece.bar, pass)
  }
}
