import test_tabs { css, open_tab }
import ./sample_links { track_link }
import ./speaker { Speaker }
import ./tab_helpers { MuteSpeaker, go_to, outline, pad_state, summary }

with test_tabs, Speaker = MuteSpeaker {}

test "clicking a section jumps to where it first starts" {
  tab = open_tab(track_link)
  expect outline(tab) == "1. Intro 4, 2. Verse 16, 3. Drop 8"
  go_to(tab, "1000")
  for (section, pass) in [("3. Drop, 8", "21"), ("2. Verse, 16", "5"), ("1. Intro, 4", "1")] {
    tab.click("{section} passes")
    expect tab.value("Pass") == pass
    expect tab.texts(css(".jump[aria-current=true] strong")) == [section.cut(',').0]
  }
}

test "a new section goes last, with 8 passes and every voice on, and Undo takes it back" {
  tab = open_tab(track_link)
  tab.click("Add section")
  expect outline(tab) == "1. Intro 4, 2. Verse 16, 3. Drop 8, 4. Section 4 8"
  tab.click("4. Section 4, 8 passes")
  expect tab.value("Pass") == "29" and tab.count(css(".voices .off")) == 0
  expect summary(tab).starts_with("A cycle of 36 passes")
  tab.click("Undo")
  expect outline(tab) == "1. Intro 4, 2. Verse 16, 3. Drop 8"
}

test "a section is moved by the keys, as one change, and keeps the focus and its tick" {
  tab = open_tab(track_link)
  tab.focus("Move 3. Drop")
  lift = each("enter", "space")
  for key in [lift, "left", "left", "right", lift] { tab.press(key) }
  expect outline(tab) == "1. Intro 4, 2. Drop 8, 3. Verse 16"
  expect tab.is_focused("Move 2. Drop") and Speaker.keep_awake.calls.is_empty()
  go_to(tab, "5")
  expect pad_state(tab, "Open hat 1") == "fires"
  tab.click("Undo")
  expect outline(tab) == "1. Intro 4, 2. Verse 16, 3. Drop 8"
}

test "a section is moved by dragging" {
  tab = open_tab(track_link)
  tab.resize(1360, 1100)
  tab.drag("Move 1. Intro", "3. Drop, 8 passes")
  expect outline(tab) == "1. Verse 16, 2. Drop 8, 3. Intro 4"
}
