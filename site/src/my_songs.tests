import test_tabs { css, open_tab }
import ./helpers { MuteSpeaker, click_each, listed, open_name, pad_state }
import ./speaker { Speaker }

with test_tabs, Speaker = MuteSpeaker {}

test "changing a song from the menu keeps both it and your own" {
  tab = open_tab("/")
  expect listed(tab) == []
  click_each(tab, ["Clap 2", "Start from", "First Steps"])
  tab.type("Tempo", "100")
  tab.reload()
  expect tab.value("Tempo") == "100" and tab.has_text(css(".summary"), "A cycle of 12 passes")
  expect listed(tab) == ["Song 2", "Song 1"] and open_name(tab) == "Song 2"

  click_each(tab, ["Next pass", "Song 1"])
  expect tab.value("Tempo") == "112" and tab.value("Pass") == "1"
  expect pad_state(tab, "Clap 2") == "fires" and tab.count(css(".pad.vacant")) == 99
  expect listed(tab) == ["Song 2", "Song 1"] and open_name(tab) == "Song 1"
}
