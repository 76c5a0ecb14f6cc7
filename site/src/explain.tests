import ./bar { Bar }
import ./model
import ./random_songs { random_song, random_track }
import ./sample_bars {
  bar_of, bell, clap, crash, except, fill, hat, kick, only, short_track, snare,
}

fn told(piece: Piece, cell: Cell, pass: Pass) -> List<Text> {
  reasons(piece, cell, pass)
    .map(it => "{describe(it.condition, piece.bar.sections)}? {it.holds}. {it.evidence.text}")
}

test "a count is explained by where the pass falls" {
  piece = Piece.of(bar_of([(kick, [except(6, 6), only(2, 5)])]))
  expect told(piece, kick, 12) == [
    "Except every 6th pass? false. Pass 12 is the 6th of 6.",
    "Only the 2nd of every 5 passes? true. Pass 12 is the 2nd of 5.",
  ]
}

test "a listener is explained by the other hit, in the pass that it heard" {
  piece = Piece.of(bar_of([(kick, [only(3, 3)]), (snare, [:unless(kick), :after_hit(kick)])]))
  expect told(piece, snare, 1000) == [
    "Unless Kick 1 plays? true. Kick 1 rests in pass 1,000.",
    "The pass after Kick 1 plays? true. Kick 1 plays in pass 999.",
  ]
  expect reasons(piece, snare, 1000)[1].evidence.cause == Cause { cell: kick, pass: 999 }
  expect reasons(piece, snare, 1)[1].evidence == before_the_start
}

test "listening to an empty cell says so" {
  piece = Piece.of(bar_of([(kick, [:along_with(hat), :after_rest(hat)])]))
  expect told(piece, kick, 2) == [
    "Only if Hat 6 plays? false. There's no hit at Hat 6.",
    "The pass after Hat 6 rests? true. There's no hit at Hat 6.",
  ]
}

test "a broken silence names what broke it" {
  piece = Piece.of(bar_of([
    (kick, [:after_silence]),
    (bell, [only(2, 2)]),
    (snare, [only(3, 3)]),
    (hat, [:after_silence]),
  ]))
  expect told(piece, kick, 1) == ["Only after a silence? true. Nothing plays before pass 1."]
  expect told(piece, kick, 2) == ["Only after a silence? true. Nothing plays on step 16 of pass 1."]
  expect told(piece, kick, 3)
    == ["Only after a silence? false. Bell 16 breaks the silence on step 16 of pass 2."]
  expect told(piece, hat, 3)
    == ["Only after a silence? false. Snare 5 breaks the silence on step 5 of pass 3."]
}

test "a count in a section says where it began" {
  expect told(Piece.of(short_track()), clap, 1_000_000)
    == ["Only every 8th pass? false. Pass 1,000,000 is the 4th of 8, counting from pass 999,997."]
}

test "each of the sections' tags is explained by the pass's place" {
  piece = Piece.of(short_track())
  expect told(piece, crash, 5) == [
    "Only at a section's start? true. Pass 5 is Verse, 1 of 16.",
    "Only in Drop? false. Pass 5 is in Verse, which isn't ticked.",
  ]
  expect told(piece, crash, 22) == [
    "Only at a section's start? false. Pass 22 is Drop, 2 of 8.",
    "Only in Drop? true. Pass 22 is in Drop, which is ticked.",
  ]
  expect told(piece, fill, 20) == ["Only at a section's end? true. Pass 20 is Verse, 16 of 16."]
  expect told(Piece.of(piece.bar.with_sections([])), crash, 1) == [
    "Only at a section's start? false. The song has no sections.",
    "Only in… (none ticked)? false. The song has no sections.",
  ]
}

test "Why? always leads to the hit and the pass that settled the matter" (seed: u32, later: u16) {
  piece = Piece.of(each(random_song(seed), random_track(seed)).bar)
  (hits, pass) = (piece.bar.hits, Int(later) + 2)
  for cell, _ in hits {
    for reason in reasons(piece, cell, pass) {
      cause = reason.evidence.cause
      match reason.condition {
        :along_with(other) | :unless(other) if hits.has(other) => expect cause
          == Cause { cell: other, pass }
        :after_hit(other) | :after_rest(other) if hits.has(other) => expect cause
          == Cause { cell: other, pass: pass - 1 }
        :after_silence if not reason.holds => {
          noise = cause else panic("nothing broke the silence")
          expect model.plays(piece.bar, noise.cell, noise.pass)
          expect noise.pass * 16 + noise.cell % 16 == pass * 16 + cell % 16 - 1
        }
        else => expect cause is none
      }
    }
  }
}

test "a rate tells the lead-in from the cycle" {
  piece = Piece.of(bar_of([
    (kick, []),
    (snare, [:after_rest(kick)]),
    (hat, [:after_hit(kick)]),
    (bell, [:unless(kick)]),
  ]))
  expect describe_rate(piece, kick, 1) == "Plays in every pass."
  expect describe_rate(piece, snare, 0) == "Plays only in the lead-in, and never again."
  expect describe_rate(piece, hat, 1) == "Plays in every pass after the lead-in."
  expect describe_rate(piece, bell, 0)
    == "Impossible. It never plays: the lead-in and the full cycle of 1 pass were checked."
}

test "a circle is told from the hit that would close it, wherever its list starts" {
  hits = bar_of([(kick, [:unless(snare)]), (snare, [:unless(hat)]), (hat, [])]).hits
  cells: List<Cell> = each([kick, snare, hat], [snare, hat, kick], [hat, kick, snare])
  expect describe_circle(Circle { cells }, hits)
    == "Hat 6 would depend on Kick 1, which depends on Snare 5, which depends on Hat 6."
}

fn all_told(bar: Bar, pass: Pass) -> Text {
  piece = Piece.of(bar)
  bar.hits.keys()
    .flat_map(cell => told(piece, cell, pass) + [describe_off(piece, cell, pass) else ""])
    .join("\n")
}

// Marks in place of the names show every spot where a section is named, whatever the wording.
test "wherever a section is named, it has its number just if its name is shared" (
  seed: u32,
  later: u16,
) {
  (bar, pass) = (random_track(seed).bar, Int(later) + 1)
  marked = bar.with_sections(bar.sections.map(it => Section { ..it, name: "<{it.id}>" }))
  var expected = all_told(marked, pass)
  for position, section in bar.sections {
    is_shared = bar.sections.any(it => it.id != section.id and it.name == section.name)
    number = if is_shared { "{position + 1}. " } else { "" }
    expected = expected.replace("<{section.id}>", "{number}{section.name}")
  }

  expect all_told(bar, pass) == expected
}
