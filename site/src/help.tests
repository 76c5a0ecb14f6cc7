import test_tabs { css, open_tab, role }
import ./helpers { MuteSpeaker, pad_state }
import ./speaker { Speaker }

with test_tabs, Speaker = MuteSpeaker {}

test "the shortcuts do what the help says" {
  tab = open_tab("/")
  tab.click("Clap 2")
  for key in ["ctrl+z", ",", ".", ".", ",", "l", "space"] { tab.press(key) }
  expect pad_state(tab, "Clap 2") == "vacant" and tab.value("Pass") == "2"
  expect tab.is_visible("Stop") and tab.attribute("Loop this pass", "aria-pressed") == "true"
  tab.press("ctrl+shift+z")
  expect pad_state(tab, "Clap 2") == "fires"
  tab.press("?")
  expect tab.is_visible(role(:dialog))
  tab.click("Close")
  expect not tab.is_visible(role(:dialog))
}

test "the space bar acts once when the Play button has the focus" {
  tab = open_tab("/")
  tab.click("Play")
  tab.press("space")
  expect tab.is_visible("Play")
}

test "the arrow keys move about the map" {
  tab = open_tab("/")
  for key in ["up", "down", "down", "right"] { tab.press_in(css(".markers"), key) }
  expect tab.value("Pass") == "62"
}

test "the keyboard can reach the right of the map in a narrow window" {
  tab = open_tab("/")
  tab.resize(500, 800)
  tab.focus(css(".markers"))
  for _ in 0..28 { tab.press("right") }
  expect tab.bounding_box(css(".here")).x < 500.0
}
