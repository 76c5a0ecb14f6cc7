import test_tabs { open_tab }
import ./speaker { Speaker }
import ./tab_helpers { MuteSpeaker, go_to, pad_state }

with test_tabs, Speaker = MuteSpeaker {}

test "typing a far pass jumps to it" {
  tab = open_tab("/")
  expect tab.is_disabled("Previous pass")
  go_to(tab, "6,000,000")
  expect pad_state(tab, "Kick 1") == "quiet"
  tab.click("Previous pass")
  expect tab.value("Pass") == "5,999,999" and pad_state(tab, "Kick 1") == "fires"
  tab.click("Back to pass 1")
  expect tab.value("Pass") == "1"
}

test "what isn't a pass is refused" {
  tab = open_tab("/")
  go_to(tab, "4")
  go_to(tab, each("", "0", "-3", "six", "1000000000"))
  expect tab.value("Pass") == "4"
  expect tab.is_visible("A pass is a whole number from 1 to 999,999,999.")
}
