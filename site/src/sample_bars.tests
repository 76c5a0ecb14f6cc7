// Plain bars and their parts, for the tests of the rules.
import ./bar { Bar }
import ./cells { Cell, cell_at }
import ./conditions { Condition, Count, Period }
import ./hits { Hit }
import ./piece { Piece }
import ./sections { Section, Sections, Ticks }

pub const kick = cell_at(:kick, 0)
pub const snare = cell_at(:snare, 4)
pub const hat = cell_at(:hat, 5)
pub const bell = cell_at(:bell, 15)

pub fn only(turn: Int, period: Period) -> Condition { :only(Count { turn, period }) }

pub fn except(turn: Int, period: Period) -> Condition { :except(Count { turn, period }) }

pub fn bar_of(hits: [(Cell, List<Condition>)]) -> Bar {
  Bar.of(Map.of(hits, ((cell, conditions)) => (cell, Hit { conditions })))
}

// Kick and Snare are off in the intro, and Hat in the drop.
pub const intro = Section { id: 0, name: "Intro", length: 4, voices_off: 0b1100_0000 }
pub const verse = Section { id: 1, name: "Verse", length: 16 }
pub const drop = Section { id: 2, name: "Drop", length: 8, voices_off: 0b0001_0000 }
pub const three_sections: Sections = [intro, verse, drop]

pub const fill = cell_at(:snare, 15)
pub const clap = cell_at(:clap, 12)
pub const crash = cell_at(:open, 0)

pub fn only_in(section: Section) -> Condition { :only_in(Ticks {}.setting(section.id, true)) }

pub fn short_track() -> Bar {
  bar = bar_of([
    (kick, []),
    (cell_at(:hat, 2), []),
    (snare, []),
    (fill, [:section_end]),
    (clap, [only(8, 8)]),
    (crash, [:section_start, only_in(drop)]),
  ])
  bar.with_sections(three_sections)
}

// The passes up to `last` in which a hit plays.
pub fn played(bar: Bar, cell: Cell, last: Int) -> List<Int> {
  piece = Piece.of(bar)
  List.filled_by(last, i => i + 1).filter(pass => piece.at(pass)[cell])
}
