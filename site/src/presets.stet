// The songs to start from. Steps here are counted from 1, as they are on the page.
import ./bar { Bar }
import ./cells { Cell, Voice, cell_at }
import ./conditions { Condition, Count, Period }
import ./hits { Hit, Note }
import ./sections { Length, Section, SectionId, SectionName, Sections, Ticks }
import ./song { Song, Swing, Tempo }

pub table Preset | title: Str              | blurb: Str {
  sixth_time     | "Except the Sixth Time" | "A groove that drops out every sixth pass"
  first_steps    | "First Steps"           | "Four conditions and twelve bars"
  clockwork      | "Clockwork Garden"      | "Bells on 3, 5, 7 and 8 that meet just once"
  night_drive    | "Night Drive"           | "A short track in five sections"
  blank          | "Empty bar"             | "Start from nothing"
}

pub fn Preset.song(self) -> Song {
  match self {
    :sixth_time => song_of(sixth_time(), 112, 56)
    :first_steps => song_of(first_steps(), 96, 58)
    :clockwork => song_of(clockwork(), 124, 50)
    :night_drive => song_of(night_drive(), 118, 54, sections: [intro, verse, pause, drop, outro])
    :blank => song_of([], 110, 50)
  }
}

data Placed { cell: Cell, hit: Hit }

fn sixth_time() -> List<Placed> {
  downbeat = at(:kick, 1)
  [
    hit(:kick, 1, [except(6, 6)]),
    hit(:kick, 7, [:along_with(downbeat)]),
    hit(:kick, 11, [:along_with(downbeat)]),
    hit(:snare, 5, []),
    hit(:snare, 13, [except(4, 4)]),
    hit(:snare, 15, [:unless(downbeat)]),
    hit(:snare, 16, [only(4, 4)]),
    hit(:clap, 13, [:unless(at(:snare, 13))]),
    hit(:hat, 3, []),
    hit(:hat, 7, []),
    hit(:hat, 8, [only(3, 3)]),
    hit(:hat, 11, []),
    hit(:hat, 15, [:unless(at(:open, 15))]),
    hit(:open, 1, [:after_rest(downbeat)]),
    hit(:open, 15, [only(5, 5)]),
    hit(:bass, 1, [:along_with(downbeat)]),
    hit(:bass, 4, [:along_with(downbeat)], note: 7),
    hit(:bass, 9, [only(2, 2)], note: 5),
    hit(:bass, 10, [:unless(at(:bass, 9))], note: 2),
    hit(:bass, 15, [only(4, 4)], note: 6),
    hit(:keys, 1, []),
    hit(:keys, 9, [:along_with(at(:bass, 9))], note: 5),
    hit(:keys, 10, [only(3, 4)], note: 2),
    hit(:bell, 3, [only(2, 3)], note: 4),
    hit(:bell, 6, [:after_hit(at(:bell, 3))], note: 6),
    hit(:bell, 9, [:after_silence], note: 2),
    hit(:bell, 12, [only(7, 7)], note: 3),
    hit(
      :bell,
      14,
      [:along_with(at(:bell, 12)), :along_with(at(:open, 15)), :unless(downbeat)],
      note: 7,
    ),
  ]
}

fn first_steps() -> List<Placed> {
  [
    hit(:kick, 1, []),
    hit(:kick, 9, [except(4, 4)]),
    hit(:kick, 11, [:unless(at(:kick, 9))]),
    hit(:snare, 5, []),
    hit(:snare, 13, []),
    hit(:clap, 16, [only(3, 3)]),
    hit(:hat, 3, []),
    hit(:hat, 7, []),
    hit(:hat, 11, []),
    hit(:hat, 15, []),
    hit(:bell, 10, [:after_silence], note: 4),
  ]
}

fn clockwork() -> List<Placed> {
  [
    hit(:bell, 1, [only(1, 3)]),
    hit(:bell, 4, [only(2, 5)], note: 2),
    hit(:bell, 7, [only(3, 7)], note: 4),
    hit(:bell, 9, [:unless(at(:bell, 1))], note: 3),
    hit(:bell, 11, [only(4, 8)], note: 7),
    hit(:bell, 13, [:after_hit(at(:bell, 4))], note: 6),
    hit(:bell, 15, [:after_hit(at(:bell, 7))], note: 4),
    hit(:keys, 1, [only(1, 2)]),
    hit(:keys, 3, [only(2, 4)], note: 5),
    hit(:keys, 4, [only(4, 4)], note: 3),
    hit(:bass, 1, [:along_with(at(:keys, 1))]),
    hit(:bass, 3, [:along_with(at(:keys, 3))], note: 5),
    hit(:bass, 4, [:along_with(at(:keys, 4))], note: 3),
    hit(:bass, 12, [], note: 7),
    hit(:open, 15, [:along_with(at(:bell, 11))]),
    hit(:hat, 3, []),
    hit(:hat, 8, [:after_silence]),
    hit(:hat, 11, []),
    hit(:hat, 14, [:after_silence]),
    hit(:hat, 16, [:after_silence]),
    hit(:clap, 13, [only(2, 4)]),
    hit(:kick, 1, []),
    hit(:kick, 5, [except(8, 8)]),
    hit(:kick, 9, [:along_with(at(:kick, 5))]),
    hit(:kick, 13, [:along_with(at(:kick, 5))]),
  ]
}

const intro = section(0, "Intro", 4, off: [:kick, :snare, :clap, :bass])
const verse = section(1, "Verse", 16, off: [:bell])
const pause = section(2, "Break", 4, off: [:kick, :hat, :open])
const drop = section(3, "Drop", 8)
const outro = section(4, "Outro", 4, off: [:snare, :clap, :open, :bass])

fn night_drive() -> List<Placed> {
  [
    hit(:kick, 1, []),
    hit(:kick, 5, [only_in([drop])]),
    hit(:kick, 9, [except(8, 8)]),
    hit(:kick, 11, [only(2, 2), only_in([verse])]),
    hit(:kick, 13, [only_in([drop])]),
    hit(:snare, 5, [only_in([verse, drop])]),
    hit(:snare, 13, []),
    hit(:snare, 14, [:section_end, only_in([pause])]),
    hit(:snare, 15, [:section_end]),
    hit(:snare, 16, [:section_end]),
    hit(:clap, 5, [only_in([pause, drop])]),
    hit(:clap, 12, [only(4, 4)]),
    hit(:hat, 3, []),
    hit(:hat, 7, []),
    hit(:hat, 11, []),
    hit(:hat, 15, [:unless(at(:open, 15))]),
    hit(:open, 1, [:section_start, only_in([verse, drop])]),
    hit(:open, 15, [only_in([drop])]),
    hit(:bass, 1, [only(1, 2)]),
    hit(:bass, 3, [only(2, 2)], note: 5),
    hit(:bass, 7, [:along_with(at(:kick, 1))], note: 4),
    hit(:bass, 15, [only(4, 4)], note: 6),
    hit(:keys, 1, [only(1, 2)]),
    hit(:keys, 3, [only(2, 2)], note: 5),
    hit(:bell, 4, [only(1, 2)], note: 4),
    hit(:bell, 7, [:after_hit(at(:bell, 4))], note: 2),
    hit(:bell, 13, [:after_silence], note: 7),
  ]
}

fn section(id: SectionId, take name: SectionName, length: Length, off: [Voice] = []) -> Section {
  var made = Section { id, name, length }
  for voice in off { made.switch(voice, false) }

  made
}

fn only_in(sections: [Section]) -> Condition {
  var ticks = Ticks {}
  for it in sections { ticks = ticks.setting(it.id, true) }

  :only_in(ticks)
}

fn at(voice: Voice, step: Int) -> Cell { cell_at(voice, step - 1) }

fn only(turn: Int, period: Period) -> Condition { :only(Count { turn, period }) }

fn except(turn: Int, period: Period) -> Condition { :except(Count { turn, period }) }

fn hit(voice: Voice, step: Int, take conditions: List<Condition>, note: Note = 0) -> Placed {
  Placed { cell: at(voice, step), hit: Hit { note, conditions } }
}

fn song_of(placed: [Placed], tempo: Tempo, swing: Swing, sections: Sections = []) -> Song {
  bar = Bar.of(Map.of(placed, it => (it.cell, it.hit))) catch _ { panic("a preset has a circle") }
  Song { bar: bar.with_sections(sections), tempo, swing }
}
