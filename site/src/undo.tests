// What one Undo takes back. my_songs.tests has what it does to the list of songs.
import random
import test_tabs { BrowserTab, css, open_tab }
import ./speaker { Speaker }
import ./tab_helpers { MuteSpeaker, click_each, hits_of, pad_state }

with test_tabs, Speaker = MuteSpeaker {}

test "a run of changes to the tempo is undone as one, apart from the edit before it" {
  tab = open_tab("/")
  tab.click("Clap 2")
  for tempo in ["113", "120", "140"] { tab.type("Tempo", tempo) }
  tab.click("Undo")
  expect tab.value("Tempo") == "112" and pad_state(tab, "Clap 2") == "fires"
  tab.click("Redo")
  expect tab.value("Tempo") == "140" and tab.is_disabled("Redo")
}

test "the swing is undone apart from the tempo before it" {
  tab = open_tab("/#90-50-112_0")
  tab.click("Clap 2")
  for tempo in ["95", "100"] { tab.type("Tempo", tempo) }
  tab.type("Swing", "60")
  tab.click("Undo")
  expect (tab.value("Tempo"), tab.value("Swing")) == ("100", "50")
  tab.click("Undo")
  expect (tab.value("Tempo"), tab.value("Swing")) == ("90", "50")
  expect pad_state(tab, "Clap 2") == "fires"
}

test "sliding a row ends a run of changes to the tempo" {
  set_time_limit(120s)
  tab = open_tab("/")
  tab.focus("Tempo")
  for key in ["right", "right", "]", "right", "right"] { tab.press(key) }
  expect tab.value("Tempo") == "116" and hits_of(tab, :kick)[0] == "Kick 2"
  for (tempo, kick) in [("114", "Kick 2"), ("114", "Kick 1"), ("112", "Kick 1")] {
    tab.click("Undo")
    expect tab.value("Tempo") == tempo and hits_of(tab, :kick)[0] == kick
  }
}

type Control = tempo | swing | pad

fn sliders_and_hit_count(tab: BrowserTab) -> (Text, Text, Int) {
  (tab.value("Tempo"), tab.value("Swing"), tab.count(css(".pad.fires")))
}

test "in any order of changes, each Undo takes back one click or one run on one slider" {
  set_time_limit(120s)
  var rng = random.new(each(0..4))
  tab = open_tab("/#90-50")
  var stops = List<(Text, Text, Int)>(), latest = Control.pad
  for serial in 1..=10 {
    control = Control.all[rng.below(Control.all.size)]
    if control == :pad or control != latest { stops.push(sliders_and_hit_count(tab)) }
    latest = control
    match control {
      :tempo => tab.type("Tempo", "{90 + serial}")
      :swing => tab.type("Swing", "{50 + serial}")
      :pad => tab.click("Clap {serial}")
    }
  }

  for stop in reverse stops {
    tab.click("Undo")
    expect sliders_and_hit_count(tab) == stop
  }
}

test "a refused edit leaves nothing to undo" {
  tab = open_tab("/")
  click_each(tab, ["Unless…", "Kick 7"])
  expect tab.count(css(".wire.circle")) == 2 and tab.is_disabled("Undo")
}

test "undoing the hit that's being tagged puts the tag away" {
  tab = open_tab("/")
  click_each(tab, ["Clap 2", "Unless…", "Undo", "Clap 3"])
  expect pad_state(tab, "Clap 3") == "fires"
}
