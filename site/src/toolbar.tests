import test_tabs { css, open_tab }
import ./midi { midi_file }
import ./notation { read_song }
import ./piece { Piece }
import ./sample_links { lead_in_link }
import ./speaker { Speaker }
import ./tab_helpers { MuteSpeaker, click_each, outline, summary }

with test_tabs, Speaker = MuteSpeaker {}

test "an empty bar has something to say in each panel, and can be undone" {
  tab = open_tab("/")
  click_each(tab, ["Next pass", "Start from", "Empty bar"])
  expect tab.count(css(".pad.vacant")) == 128 and tab.value("Pass") == "1"
  expect tab.has_text(css(".summary"), "A cycle of 1 pass · 1 distinct bar")
  expect tab.is_visible("Choose two hits.") and tab.is_visible("Why did it play?")
  expect tab.has_text(css("main"), "No bar is rarer than any other yet.")
  tab.click("Undo")
  expect tab.count(css(".pad.vacant")) == 100 and tab.is_disabled("Undo")
}

test "the MIDI file has every hit of the cycle" {
  tab = open_tab("/")
  click_each(tab, ["Start from", "First Steps", "Save MIDI"])
  file = tab.downloads()[0]
  expect file.name == "except-the-sixth-time.mid"

  // Each of 12 passes has 8 drum hits, and 4 of them have a clap too. A hit is two messages.
  expect file.body.count(byte => byte == 0x99) == 2 * (12 * 8 + 4)
}

test "the MIDI file has the song's own tempo and swing" {
  tab = open_tab(lead_in_link)
  tab.type("Tempo", "75")
  tab.type("Swing", "66")
  tab.click("Save MIDI")
  song = read_song(lead_in_link[2..]) else panic("unreadable")
  expect tab.downloads()[0].body == midi_file(Piece.of(song.bar), 75, 66)
}

test "the menu has a track with sections, whose MIDI file names them" {
  tab = open_tab("/")
  click_each(tab, ["Start from", "Night Drive", "Save MIDI"])
  expect outline(tab) == "1. Intro 4, 2. Verse 16, 3. Break 4, 4. Drop 8, 5. Outro 4"
  expect summary(tab).ends_with("1:13 long")
  expect tab.downloads()[0].body.contains(concat([[0xFF, 0x06, 5], "Break"]))
}
