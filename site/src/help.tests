import test_tabs { BoundingBox, BrowserTab, css, open_tab, role }
import ./speaker { Speaker }
import ./tab_helpers { MuteSpeaker, pad_state }

with test_tabs, Speaker = MuteSpeaker {}

test "the shortcuts do what the help says" {
  tab = open_tab("/")
  tab.click("Clap 2")
  for key in ["ctrl+z", ",", ".", ".", ",", "l", "space"] { tab.press(key) }
  expect pad_state(tab, "Clap 2") == "vacant" and tab.value("Pass") == "2"
  expect tab.is_visible("Stop") and tab.attribute("Loop this pass", "aria-pressed") == "true"
  tab.press("ctrl+shift+z")
  expect pad_state(tab, "Clap 2") == "fires"
  tab.press("?")
  expect tab.is_visible(role(:dialog))
  tab.click("Close")
  expect not tab.is_visible(role(:dialog))
}

test "the space bar acts once when the Play button has the focus" {
  tab = open_tab("/")
  tab.click("Play")
  tab.press("space")
  expect tab.is_visible("Play")
}

test "the arrow keys move about the map" {
  tab = open_tab("/")
  for key in ["up", "down", "down", "right"] { tab.press_in(css(".markers"), key) }
  expect tab.value("Pass") == "62"
}

test "the keyboard can reach the right of the map in a narrow window" {
  tab = open_tab("/")
  tab.resize(500, 800)
  tab.focus(css(".markers"))
  for _ in 0..28 { tab.press("right") }
  expect tab.bounding_box(css(".here")).x < 500.0
}

// Whether the middle of the target is in the window, and not behind the voices' names.
fn is_in_sight(tab: BrowserTab, target: Str) -> Bool {
  box = tab.bounding_box(target)
  middle = BoundingBox {
    x: box.x + box.width / 2.0,
    y: box.y + box.height / 2.0,
    width: 1.0,
    height: 1.0,
  }

  middle.overlaps(BoundingBox { x: 0.0, y: 0.0, width: 400.0, height: 200.0 })
    and not middle.overlaps(tab.bounding_box(css(".voices")))
}

test "in a small window, whatever the arrow keys move stays in sight" {
  set_time_limit(120s)
  (start, moved, across, down) =
    each((css(".markers"), css(".here"), 29, 13), ("Bell 1", css(".pad:focus"), 15, 7))
  tab = open_tab("/")
  tab.resize(400, 200)
  tab.focus(start)
  for (key, times) in [("right", across), ("down", down), ("left", across), ("up", down)] {
    for _ in 0..times {
      tab.press(key)
      expect is_in_sight(tab, moved)
    }
  }
}
