import test_tabs { BrowserTab, css, open_tab }
import ./bar { Bar }
import ./cells { Cell, Voice, cell_at }
import ./conditions { Condition, Count, Period }
import ./hits { Hit, Note }
import ./piece { Piece }
import ./sections { Section, Sections, Ticks }
import ./speaker { Speaker }

pub const kick = cell_at(:kick, 0)
pub const snare = cell_at(:snare, 4)
pub const hat = cell_at(:hat, 5)
pub const bell = cell_at(:bell, 15)

pub fn only(turn: Int, period: Period) -> Condition { :only(Count { turn, period }) }

pub fn except(turn: Int, period: Period) -> Condition { :except(Count { turn, period }) }

pub fn bar_of(hits: [(Cell, List<Condition>)]) -> Bar {
  Bar.of(Map.of(hits, ((cell, conditions)) => (cell, Hit { conditions })))
}

// Kick and Snare are off in the intro, and Hat in the drop.
pub const intro = Section { id: 0, name: "Intro", length: 4, voices_off: 0b1100_0000 }
pub const verse = Section { id: 1, name: "Verse", length: 16 }
pub const drop = Section { id: 2, name: "Drop", length: 8, voices_off: 0b0001_0000 }
pub const three_sections: Sections = [intro, verse, drop]

pub const fill = cell_at(:snare, 15)
pub const clap = cell_at(:clap, 12)
pub const crash = cell_at(:open, 0)

pub fn only_in(section: Section) -> Condition { :only_in(Ticks {}.setting(section.id, true)) }

pub fn short_track() -> Bar {
  bar = bar_of([
    (kick, []),
    (cell_at(:hat, 2), []),
    (snare, []),
    (fill, [:section_end]),
    (clap, [only(8, 8)]),
    (crash, [:section_start, only_in(drop)]),
  ])
  bar.with_sections(three_sections)
}

// A link to that track, at a tempo of 120.
pub const track_link = "/#120-50-112_0-66_0-100_0-111_0_e-92_0_o88-48_0_b_i4"
  + ".0_4_192_c_496e74726f.1_16_0_c_5665727365.2_8_16_c_44726f70"

// The same sections with only Snare off in the intro, and just Snare 5, and Snare 16 at each end.
pub const snares_link =
  "/#120-50-100_0-111_0_e" + ".0_4_64_c_496e74726f.1_16_0_c_5665727365.2_8_0_c_44726f70"

// The passes up to `last` in which a hit plays.
pub fn played(bar: Bar, cell: Cell, last: Int) -> List<Int> {
  piece = Piece.of(bar)
  List.filled_by(last, i => i + 1).filter(pass => piece.at(pass)[cell])
}

// A link to a piece with a lead-in of 2 passes and then a cycle of 3. A pass takes 2 seconds.
//
//   Pass          1  2  3  4  5  6  7  8
//   Kick 1        x  x  x  x  x  x  x  x
//   Bell 3, E     x                        after a rest of Kick 1
//   Keys 6, C        x                     an echo of Bell 3
//   Bass 9, F           x        x         every 3rd
//   Hat 16        x        x        x      the 1st of every 3
pub const lead_in_link = "/#120-60-112_0-2_4_r112-21_2_h2-40_5_o33-79_0_o13"

pub fn pad_state(tab: BrowserTab, name: Str) -> Text {
  tab.attribute(name, "aria-description") else ""
}

pub fn enter(tab: BrowserTab, field: Str, text: Str) {
  tab.type(field, text)
  tab.press("enter")
}

pub fn go_to(tab: BrowserTab, pass: Str) { enter(tab, "Pass", pass) }

// Selects a hit, and follows its explanation to each pass up to `last` in which it fires.
pub fn passes_of(tab: BrowserTab, name: Str, last: Int) -> List<Int> {
  click_each(tab, ["Back to pass 1", name])
  var found = List<Int>()
  loop {
    pass = tab.value("Pass").to_int() else panic("not a pass")
    if pass > last { return found }
    if pad_state(tab, name) == "fires" { found.push(pass) }
    if not tab.is_visible(css(".next")) { return found }
    tab.click(css(".next"))
  }
}

pub fn click_each(tab: BrowserTab, targets: [Str]) {
  for target in targets { tab.click(target) }
}

// The list of sections, with each one's number, name and length.
pub fn outline(tab: BrowserTab) -> Text {
  (titles, lengths) = (tab.texts(css(".jump strong")), tab.texts(css(".jump small")))
  List.filled_by(titles.size, i => "{titles[i]} {lengths[i].cut(' ').0}").join(", ")
}

pub fn summary(tab: BrowserTab) -> Text { tab.texts(css(".summary"))[0] }

pub fn listed(tab: BrowserTab) -> List<Text> { tab.texts(css(".song")) }

pub fn open_name(tab: BrowserTab) -> Text? { tab.texts(css(".song[aria-current=true]")).first() }

// The song that a tab shows, as its link has it.
pub fn on_show(tab: BrowserTab) -> Text {
  tab.click("Copy link")
  (tab.copied() else "").cut('#').1 else ""
}

// The same for a song in My songs, as a new tab finds it.
pub fn saved_as(name: Str) -> Text {
  tab = open_tab("/")
  tab.click(name)
  text = on_show(tab)
  tab.close()
  text
}

pub data MuteSpeaker {}

pub MuteSpeaker is Speaker {
  fn open(self) {}
  fn keep_awake(self, _is_on: Bool) {}
  fn prepare(self, _voice: Voice, _note: Note) {}
  fn play(self, _voice: Voice, _note: Note, _time: F64) {}
  fn take_back(self, _from: F64) {}
  fn hush(self) {}
}
