import random
import ./sample_bars { bar_of, crash, drop, intro, only_in, played, short_track }

test "a tick follows its section through a move and a rename, and goes to its copy" {
  moved = with_changed(with_moved(short_track(), 2, 1), Section { ..drop, name: "Lift" })
  expect played(moved, crash, 28) == [5]
  copied = with_copied(moved, 1)
  expect copied.sections.map(it => Text(it.name)) == ["Intro", "Lift", "Lift", "Verse"]
  expect played(copied, crash, 36) == [5, 13]
  expect played(with_removed(copied, 1), crash, 28) == [5]
}

test "a new section isn't ticked, even if an earlier one with its id was" {
  emptied = each(with_removed(short_track(), 2), short_track().with_sections([intro]))
  expect played(with_added(with_added(emptied)), crash, 100) == []
}

test "a 17th section is refused, whether it's added or copied" {
  var bar = Bar.empty()
  for _ in 0..16 { bar = with_added(bar) }
  expect bar.sections[15] == Section { id: 15, name: "Section 16", length: 8, voices_off: 0 }
  expect with_added(bar) fails TooManySections {}
  expect with_copied(bar, each(0, 15)) fails TooManySections {}
}

// The model has no ids. Each of its rows is a section's length, and whether it's ticked.
test "after any edits, a hit plays in just the sections that carry its tick" (seed: u32) {
  var rng = random.new(seed)
  var bar = bar_of([(crash, [only_in(intro)])]).with_sections([intro])
  var rows: List<(Int, Bool)> = [(4, true)]
  for _ in 0..30 {
    (from, to) = (rng.below(rows.size), rng.below(rows.size))
    match rng.below(5) {
      0 if rows.size < 16 => {
        bar = with_added(bar)
        rows.push((8, false))
      }
      1 if rows.size < 16 => {
        bar = with_copied(bar, from)
        rows.insert(from + 1, rows[from])
      }
      2 if rows.size > 1 => {
        bar = with_removed(bar, from)
        _ = rows.remove(from)
      }
      3 => {
        bar = with_moved(bar, from, to)
        row = rows.remove(from)
        rows.insert(to, row)
      }
      else => {
        bar = with_changed(bar, Section { ..bar.sections[from], length: to + 1 })
        rows[from].0 = to + 1
      }
    }

    expected = rows.flat_map(((length, is_ticked)) => List.filled(length, is_ticked))
    heard = played(bar, crash, expected.size)
    expect List.filled_by(expected.size, i => heard.has(i + 1)) == expected
  }
}
