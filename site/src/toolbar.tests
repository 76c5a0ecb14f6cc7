import random
import test_tabs { BrowserTab, css, open_tab }
import ./midi { midi_file }
import ./notation { read_song }
import ./piece { Piece }
import ./sample_links { lead_in_link }
import ./speaker { Speaker }
import ./tab_helpers { MuteSpeaker, click_each, outline, pad_state, summary }

with test_tabs, Speaker = MuteSpeaker {}

test "an empty bar has something to say in each panel, and can be undone" {
  tab = open_tab("/")
  click_each(tab, ["Next pass", "Start from", "Empty bar"])
  expect tab.count(css(".pad.vacant")) == 128 and tab.value("Pass") == "1"
  expect tab.has_text(css(".summary"), "A cycle of 1 pass · 1 distinct bar")
  expect tab.is_visible("Choose two hits.") and tab.is_visible("Why did it play?")
  expect tab.has_text(css("main"), "No bar is rarer than any other yet.")
  tab.click("Undo")
  expect tab.count(css(".pad.vacant")) == 100 and tab.is_disabled("Undo")
}

test "a slide is undone as one step, apart from the edit before it" {
  tab = open_tab("/")
  tab.click("Clap 2")
  for tempo in ["113", "120", "140"] { tab.type("Tempo", tempo) }
  tab.click("Undo")
  expect tab.value("Tempo") == "112" and pad_state(tab, "Clap 2") == "fires"
  tab.click("Redo")
  expect tab.value("Tempo") == "140" and tab.is_disabled("Redo")
}

test "the swing is undone apart from the tempo before it" {
  tab = open_tab("/#90-50-112_0")
  tab.click("Clap 2")
  for tempo in ["95", "100"] { tab.type("Tempo", tempo) }
  tab.type("Swing", "60")
  tab.click("Undo")
  expect (tab.value("Tempo"), tab.value("Swing")) == ("100", "50")
  tab.click("Undo")
  expect (tab.value("Tempo"), tab.value("Swing")) == ("90", "50")
  expect pad_state(tab, "Clap 2") == "fires"
}

type Control = tempo | swing | pad

fn reading(tab: BrowserTab) -> (Text, Text, Int) {
  (tab.value("Tempo"), tab.value("Swing"), tab.count(css(".pad.fires")))
}

test "in any order of changes, each Undo takes back one click or one run on one slider" {
  set_time_limit(120s)
  var rng = random.new(each(0..4))
  tab = open_tab("/#90-50")
  var stops = List<(Text, Text, Int)>(), latest = Control.pad
  for serial in 1..=10 {
    control = Control.all[rng.below(Control.all.size)]
    if control == :pad or control != latest { stops.push(reading(tab)) }
    latest = control
    match control {
      :tempo => tab.type("Tempo", "{90 + serial}")
      :swing => tab.type("Swing", "{50 + serial}")
      :pad => tab.click("Clap {serial}")
    }
  }

  for stop in reverse stops {
    tab.click("Undo")
    expect reading(tab) == stop
  }
}

test "a refused edit leaves nothing to undo" {
  tab = open_tab("/")
  click_each(tab, ["Unless…", "Kick 7"])
  expect tab.count(css(".wire.circle")) == 2 and tab.is_disabled("Undo")
}

test "undoing the hit that's being tagged puts the tag away" {
  tab = open_tab("/")
  click_each(tab, ["Clap 2", "Unless…", "Undo", "Clap 3"])
  expect pad_state(tab, "Clap 3") == "fires"
}

test "the MIDI file has every hit of the cycle" {
  tab = open_tab("/")
  click_each(tab, ["Start from", "First Steps", "Save MIDI"])
  file = tab.downloads()[0]
  expect file.name == "except-the-sixth-time.mid"

  // Each of 12 passes has 8 drum hits, and 4 of them have a clap too. A hit is two messages.
  expect file.body.count(byte => byte == 0x99) == 2 * (12 * 8 + 4)
}

test "the MIDI file has the song's own tempo and swing" {
  tab = open_tab(lead_in_link)
  tab.type("Tempo", "75")
  tab.type("Swing", "66")
  tab.click("Save MIDI")
  song = read_song(lead_in_link[2..]) else panic("unreadable")
  expect tab.downloads()[0].body == midi_file(Piece.of(song.bar), 75, 66)
}

test "the menu has a track with sections, whose MIDI file names them" {
  tab = open_tab("/")
  click_each(tab, ["Start from", "Night Drive", "Save MIDI"])
  expect outline(tab) == "1. Intro 4, 2. Verse 16, 3. Break 4, 4. Drop 8, 5. Outro 4"
  expect summary(tab).ends_with("1:13 long")
  expect tab.downloads()[0].body.contains(concat([[0xFF, 0x06, 5], "Break"]))
}
