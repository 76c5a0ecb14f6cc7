import ./bar { Bar }
import ./cells { Cell, cell_at }
import ./helpers { bar_of, bell, drop, hat, intro, kick, only, snare, three_sections, verse }
import ./model
import ./piece { Piece }

fn played(bar: Bar, cell: Cell, last: Int) -> List<Int> {
  piece = Piece.of(bar)
  model.passes(1, last).filter(pass => piece.at(pass)[cell])
}

fn counting_on(section: Section) -> Section { Section { ..section, keeps_counting: true } }

test "the sections play in order, and then the first comes again" {
  places = [1, 4, 5, 20, 21, 28, 29, 1_000_000].map(pass => place_of(three_sections, pass))
  expect places.map(it => "{it.section?.name else ""} {it.nth}").join(", ")
    == "Intro 1, Intro 4, Verse 1, Verse 16, Drop 1, Drop 8, Intro 1, Verse 4"
  expect [0, 1, 2].map(position => start_of(three_sections, position)) == [1, 5, 21]
}

test "counts start again in each section, unless it keeps counting" {
  bar = bar_of([(bell, [only(8, 8)])])
  expect played(bar.with_sections(three_sections), bell, 40) == [12, 20, 28, 40]
  expect played(bar.with_sections([intro, counting_on(verse), drop]), bell, 40) == [8, 16, 28, 36]
  for first in [intro, counting_on(intro)] {
    sections: Sections = [first, counting_on(verse), counting_on(drop)]
    expect played(bar.with_sections(sections), bell, 40) == [8, 16, 24, 36]
  }
}

test "a voice that's off is heard as resting" {
  (bass, second) = (cell_at(:bass, 0), cell_at(:bell, 1))
  bar = bar_of([(kick, []), (hat, []), (bass, [:along_with(kick)]), (second, [:after_silence])])
    .with_sections(three_sections)
  expect played(bar, each(kick, bass), 28) == model.passes(5, 28)
  expect played(bar, hat, 28) == model.passes(1, 20)
  expect played(bar, second, 28) == [1, 2, 3, 4]
}

test "an echo is heard from the last section to the first, but not in pass 1" {
  bar = bar_of([(snare, [only(8, 8)]), (bell, [:after_hit(snare)])]).with_sections(three_sections)
  expect played(bar, bell, 60) == [13, 21, 29, 41, 49, 57]
  expect (Piece.of(bar).cycle_start, Piece.of(bar).cycle) == (2, 28)
}

test "a name has 1 to 20 characters, as a reader counts them, and isn't blank" {
  expect SectionName.of(each("a", "e\u{301}", "🥁", "👩‍🎤").repeat(each(1, 20))) is not none
  expect SectionName.of(each("", "   ", "\u{3000}", "a".repeat(21))) is none
}
