import ./bar { Bar }
import ./model
import ./random_songs { random_song, random_track }
import ./sample_bars { bar_of, bell, except, hat, kick, only, snare }

fn flags(census: Census) -> List<(Int, Int)> { census.flagged.map(it => (it.first_pass, it.times)) }

test "the rarest bar is the one where two counts meet" {
  piece = Piece.of(bar_of([(hat, []), (kick, [only(4, 4)]), (snare, [except(6, 6)])]))
  census = Census.of(piece)
  expect [hat, kick, snare, bell].map(cell => census.times_by_cell[cell]) == [12, 3, 10, 0]
  expect census.variations.size == 4

  // Passes 4 and 8 have both, pass 6 has neither, and pass 12 has the kick without the snare.
  expect flags(census) == [(12, 1), (6, 1), (4, 2)]
  expect census.variation_at(8).first_pass == 4
  expect census.unusual_hits(piece, 8) == [kick, snare]
}

test "nothing is flagged when all the bars are equally common" {
  census = Census.of(Piece.of(bar_of([(kick, [only(1, 2)])])))
  expect census.variations.size == 2 and census.flagged.is_empty()
}

test "a bar that's only in the lead-in is the rarest of all" {
  census =
    Census.of(Piece.of(bar_of([(kick, []), (bell, [:after_rest(kick)]), (hat, [only(3, 3)])])))
  expect flags(census) == [(1, 0), (3, 1)]
  expect census.times_by_cell[bell] == 0 and census.times_by_cell[kick] == 3
}

test "only the six rarest are flagged" {
  bar = bar_of([
    (kick, [only(3, 3)]),
    (snare, [only(5, 5)]),
    (hat, [only(7, 7)]),
    (bell, [only(8, 8)]),
  ])
  census = Census.of(Piece.of(bar))
  expect flags(census) == [(840, 1), (280, 2), (168, 4), (120, 6), (105, 7), (56, 8)]
  expect census.variations.sum(it => it.times) == 840
}

test "a hit that plays 4 times in 6 wins a tie over one that plays 5 times" {
  bar = bar_of([(kick, [except(3, 6)]), (snare, [except(1, 6), except(2, 6)]), (hat, [only(2, 6)])])

  // Pass 1 has the kick alone, and pass 3 the snare.
  expect flags(Census.of(Piece.of(bar))) == [(2, 1), (3, 1), (1, 1)]
}

// A distinct bar, as the model finds it. `hit_times` has how often each of its hits plays, from the
// rarest on.
data Tally { first_pass: Int, times: Int, hit_times: List<Int> }

fn tallies(whole: Bar) -> List<Tally> {
  lead_in = model.lead_in(whole)
  bars = model.passes(1, lead_in + model.cycle(whole)).map(pass => model.playing(whole, pass))
  var found = List<Tally>()
  for i, bar in bars {
    if bars[..i].has(bar) { continue }
    hit_times = bar.map(cell => bars[lead_in..].count(it => it.has(cell)))
    times = bars[lead_in..].count(it => it == bar)
    found.push(Tally { first_pass: i + 1, times, hit_times: hit_times.sorted() })
  }

  found
}

test "any song's bars are counted as the model counts them" (seed: u32) {
  piece = Piece.of(each(random_song(seed), random_track(seed)).bar)
  (census, expected) = (Census.of(piece), tallies(piece.bar))
  expect census.variations.map(it => (Int(it.first_pass), it.times))
    == expected.map(it => (it.first_pass, it.times))

  rare = expected.filter(bar => expected.any(other => other.times > bar.times))
  expect census.flagged.map(it => it.times)
    == rare.map(it => it.times).sorted()[..min(rare.size, 6)]
}

// Whether one bar can match each of the other's hits with one that's as rare, and better some.
fn has_rarer_hits(one: Tally, other: Tally) -> Bool {
  for i, times in other.hit_times {
    if not (one.hit_times.get(i) is some(own) and own <= times) { return false }
  }

  one.hit_times != other.hit_times
}

test "a tie never goes against plainly rarer hits, or else against the earlier bar" (seed: u32) {
  bar = each(random_song(seed), random_track(seed)).bar
  ranked = Census.of(Piece.of(bar)).flagged.map(it => Int(it.first_pass))
  bars = tallies(bar)
  for flagged in bars {
    rank = ranked.find(flagged.first_pass) else continue
    for beaten in bars.filter(
      it => it.times == flagged.times and not ranked[..rank + 1].has(it.first_pass)
    ) {
      expect not has_rarer_hits(beaten, flagged)
      expect beaten.hit_times != flagged.hit_times or beaten.first_pass > flagged.first_pass
    }
  }
}
