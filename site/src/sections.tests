import ./cells { cell_at }
import ./census { Census }
import ./hits { Hit }
import ./model
import ./piece { Piece }
import ./sample_bars {
  bar_of, bell, clap, crash, drop, fill, intro, kick, only, only_in, played, short_track, snare,
  three_sections, verse,
}
import ./song { Song }

fn counting_on(section: Section) -> Section { Section { ..section, keeps_counting: true } }

test "the sections play in order, and then the first comes again" {
  places = [1, 4, 5, 20, 21, 28, 29, 1_000_000].map(pass => place_of(three_sections, pass))
  expect places.map(it => "{it.section?.name else ""} {it.nth}").join(", ")
    == "Intro 1, Intro 4, Verse 1, Verse 16, Drop 1, Drop 8, Intro 1, Verse 4"
  expect [0, 1, 2].map(position => start_of(three_sections, position)) == [1, 5, 21]
}

test "counts start again in each section, unless it keeps counting" {
  bar = bar_of([(bell, [only(8, 8)])])
  expect played(bar.with_sections(three_sections), bell, 40) == [12, 20, 28, 40]
  expect played(bar.with_sections([intro, counting_on(verse), drop]), bell, 40) == [8, 16, 28, 36]
  for first in [intro, counting_on(intro)] {
    sections: Sections = [first, counting_on(verse), counting_on(drop)]
    expect played(bar.with_sections(sections), bell, 40) == [8, 16, 24, 36]
  }
}

test "a voice that's off is heard as resting" {
  (bass, second) = (cell_at(:bass, 0), cell_at(:bell, 1))
  var song = Song { bar: short_track(), tempo: 120, swing: 50 }
  song.put(bass, Hit { conditions: [:along_with(kick)] })
  song.put(second, Hit { conditions: [:after_silence] })
  bar = song.bar
  expect played(bar, each(kick, bass), 28) == model.passes(5, 28)
  expect played(bar, cell_at(:hat, 2), 28) == model.passes(1, 20)
  expect played(bar, second, 28) == [1, 2, 3, 4]
}

test "an echo is heard from the last section to the first, but not in pass 1" {
  bar = bar_of([(snare, [only(8, 8)]), (bell, [:after_hit(snare)])]).with_sections(three_sections)
  expect played(bar, bell, 60) == [13, 21, 29, 41, 49, 57]
  expect (Piece.of(bar).cycle_start, Piece.of(bar).cycle) == (2, 28)
}

test "a name has 1 to 20 characters, as a reader counts them, and isn't blank" {
  expect SectionName.of(each("a", "e\u{301}", "🥁", "👩‍🎤").repeat(each(1, 20))) is not none
  expect SectionName.of(each("", "   ", "\u{3000}", "a".repeat(21))) is none
}

test "a short track has its fills, its crash and its rarest bars" {
  bar = short_track()
  expect [fill, clap, crash].map(cell => played(bar, cell, 28)) == [[20, 28], [12, 20, 28], [21]]
  piece = Piece.of(bar)
  census = Census.of(piece)
  expect (piece.cycle, census.variations.size) == (28, 7)
  expect census.flagged.map(it => it.first_pass) == [21, 20, 28, 12, 1, 22]
  expect bar.order.filter(cell => piece.at(1_000_000)[cell]).sorted()
    == [cell_at(:hat, 2), snare, kick]
}

test "a section of one pass both starts and ends" {
  bar = bar_of([(bell, [:section_start, :section_end])])
  expect played(bar.with_sections([intro, Section { ..verse, length: 1 }]), bell, 12) == [5, 10]
}

test "with no sections, or none ticked, their tags never hold" {
  expect Piece.of(bar_of([(bell, [each(:section_start, :section_end, only_in(intro))])]))
    .is_impossible(bell)
  expect Piece.of(bar_of([(bell, [:only_in(Ticks {})])]).with_sections(three_sections))
    .is_impossible(bell)
}

test "in the longest track, a 7th pass only meets a section's end if the count is kept" {
  bar = bar_of([(fill, [:section_end]), (clap, [only(7, 7)])])
  sections: Sections = List.filled_by(16, id => Section { id, name: "Part", length: 64 })
  apart = Piece.of(bar.with_sections(sections))
  expect apart.cycle == 1024 and apart.next_together(fill, clap, 0) is none
  kept = Piece.of(bar.with_sections(sections.map(counting_on)))
  expect [0, 448, 896].map(pass => kept.next_together(fill, clap, pass) else 0) == [448, 896, 1472]
}
