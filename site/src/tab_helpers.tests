// Ways to work a tab and to read it, for the page's tests, and a speaker that makes no sound.
import test_tabs { BrowserTab, css, open_tab }
import ./cells { Voice, cell_at, name_of, step_count }
import ./hits { Note }
import ./speaker { Speaker }

pub fn pad_state(tab: BrowserTab, name: Str) -> Text {
  tab.attribute(name, "aria-description") else ""
}

pub fn selected_hit(tab: BrowserTab) -> Text? { tab.texts(css(".inspector h2 b")).first() }

// A drum has no note, and any other hit has one.
pub fn selected_notes(tab: BrowserTab) -> List<Text> {
  tab.texts(css(".notes [aria-pressed=true]"))
}

// As the explanation words them. If the hit's voice is off, a line that says so comes first.
pub fn selected_tags(tab: BrowserTab) -> List<Text> { tab.texts(css(".inspector li strong")) }

// The names of a voice's hits, from left to right.
pub fn hits_of(tab: BrowserTab, voice: Voice) -> List<Text> {
  List
    .filled_by(step_count, step => name_of(cell_at(voice, step)))
    .filter(name => not pad_state(tab, name).starts_with("vacant"))
}

// The song's own, as printed beside the sliders, which a finger may have moved meanwhile.
pub fn tempo_and_swing(tab: BrowserTab) -> List<Text> { tab.texts(css(".reading")) }

pub fn is_looping(tab: BrowserTab) -> Bool {
  tab.attribute("Loop this pass", "aria-pressed") == "true"
}

pub fn enter(tab: BrowserTab, field: Str, text: Str) {
  tab.type(field, text)
  tab.press("enter")
}

pub fn go_to(tab: BrowserTab, pass: Str) { enter(tab, "Pass", pass) }

// Selects a hit, and follows its explanation to each pass up to `last` in which it fires.
pub fn passes_of(tab: BrowserTab, name: Str, last: Int) -> List<Int> {
  click_each(tab, ["Back to pass 1", name])
  var found = List<Int>()
  loop {
    pass = tab.value("Pass").to_int() else panic("not a pass")
    if pass > last { return found }
    if pad_state(tab, name) == "fires" { found.push(pass) }
    if not tab.is_visible(css(".next")) { return found }
    tab.click(css(".next"))
  }
}

pub fn click_each(tab: BrowserTab, targets: [Str]) {
  for target in targets { tab.click(target) }
}

pub fn edit_verse(tab: BrowserTab) {
  click_each(tab, ["Start from", "Night Drive", "Edit 2. Verse"])
}

// The list of sections, with each one's number, name and length.
pub fn outline(tab: BrowserTab) -> Text {
  (titles, lengths) = (tab.texts(css(".jump strong")), tab.texts(css(".jump small")))
  List.filled_by(titles.size, i => "{titles[i]} {lengths[i].cut(' ').0}").join(", ")
}

pub fn summary(tab: BrowserTab) -> Text { tab.texts(css(".summary"))[0] }

pub fn listed(tab: BrowserTab) -> List<Text> { tab.texts(css(".song")) }

pub fn open_name(tab: BrowserTab) -> Text? { tab.texts(css(".song[aria-current=true]")).first() }

// The song that a tab shows, as its link has it.
pub fn on_show(tab: BrowserTab) -> Text {
  tab.click("Copy link")
  (tab.copied() else "").cut('#').1 else ""
}

// The same for a song in My songs, as a new tab finds it.
pub fn saved_as(name: Str) -> Text {
  tab = open_tab("/")
  tab.click(name)
  text = on_show(tab)
  tab.close()
  text
}

pub data MuteSpeaker {}

pub MuteSpeaker is Speaker {
  fn open(self) {}
  fn keep_awake(self, _is_on: Bool) {}
  fn prepare(self, _voice: Voice, _note: Note) {}
  fn play(self, _voice: Voice, _note: Note, _time: F64) {}
  fn take_back(self, _from: F64) {}
  fn hush(self) {}
}
