import test_tabs { BoundingBox, css, open_tab }
import ./sample_links { track_link }
import ./speaker { Speaker }
import ./tab_helpers { MuteSpeaker, go_to, pad_state }

with test_tabs, Speaker = MuteSpeaker {}

test "the kick drops out on the sixth pass, and the snare fills in" {
  tab = open_tab("/")
  expect (pad_state(tab, "Kick 1"), pad_state(tab, "Snare 15")) == ("fires", "quiet")
  for _ in 0..5 { tab.click("Next pass") }
  expect (pad_state(tab, "Kick 1"), pad_state(tab, "Snare 15")) == ("quiet", "fires")
  expect tab.texts(css(".pad[aria-current=true]")) == ["≠6:6"]
}

test "a click adds a hit, a second click keeps it, and Delete removes it" {
  tab = open_tab("/")
  expect pad_state(tab, "Clap 2") == "vacant"
  tab.double_click("Clap 2")
  expect pad_state(tab, "Clap 2") == "fires"
  tab.press("delete")
  expect pad_state(tab, "Clap 2") == "vacant"
}

test "the arrow keys move about the grid, and stop at its edges" {
  tab = open_tab("/")
  tab.focus("Kick 1")
  for key in ["left", "down", "up", "right"] { tab.press(key) }
  expect tab.is_focused("Snare 2")
}

test "wires join the selected hit to what it hears, and to what hears it" {
  tab = open_tab("/")
  expect (tab.count(css(".wire.hears")), tab.count(css(".wire.heard"))) == (0, 7)
  tab.click("Bell 9")
  expect tab.attribute(css(".wire"), "d") == "M8.125 0.75Q7.625 5.25 7.125 4.75"
}

test "a narrow window has the second half of the bar under the first, and the wires follow" {
  tab = open_tab("/#90-50-112_0-12_0_u112")
  tab.resize(390, 800)
  (kick, bell) = (tab.bounding_box("Kick 1"), tab.bounding_box("Bell 13"))
  expect bell.x == tab.bounding_box("Bell 5").x and bell.y > kick.y

  number = tab.bounding_box(css(".steps span", text: "13"))
  expect kick.y < number.y < bell.y
    and number.x < bell.x + bell.width / 2.0 < number.x + number.width
  expect tab.bounding_boxes(css(".voices .voice-bell"))[1]
    .overlaps(BoundingBox { ..bell, x: 0.0, width: 390.0 })

  // Kick 1 is in the eighth row of 17, and Bell 13 in the tenth.
  expect tab.attribute(css(".pads > svg"), "viewBox") == "0 0 8 17"
  expect tab.attribute(css(".wire"), "d") == "M4.125 9.75Q2.125 10.25 0.125 7.75"
}

test "the grid shows which voices are off, and the pass has its place beside it" {
  tab = open_tab(track_link)
  for (pass, place, off, firing) in [
    ("4", "Intro, 4 of 4", "Snare off, Kick off", 1),
    ("21", "Drop, 1 of 8", "Hat off", 3),
    ("1,000,000", "Verse, 4 of 16", "", 3),
  ] {
    go_to(tab, pass)
    expect tab.texts(css(".place")) == [place] and tab.texts(css(".voices .off")).join(", ") == off
    expect tab.count(css(".pad.fires")) == firing
    expect pad_state(tab, "Kick 1") == if pass == "4" { "quiet, voice off" } else { "fires" }
  }

  tab.visit("/#90-50")
  expect tab.count(css(".place")) == 0
}
