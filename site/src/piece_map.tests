import test_tabs { BrowserTab, css, open_tab }
import ./sample_links { lead_in_link, track_link }
import ./speaker { Speaker }
import ./tab_helpers { MuteSpeaker, click_each, go_to, pad_state }

with test_tabs, Speaker = MuteSpeaker {}

fn drawn(tab: BrowserTab, selector: Str) -> Text { tab.attribute(css(selector), "d") else "" }

test "the map draws the clap on step 13 of every fourth pass" {
  tab = open_tab("/")
  var expected = ""
  for pass in 4..=420 by 4 {
    (row, column) = ((pass - 1) / 30, (pass - 1) % 30)
    expected.add("M{65 + 40 * column} {27 + 32 * row}v3")
  }

  expect drawn(tab, ".strokes.voice-clap") == expected
  expect drawn(tab, ".repeats") == ""
}

test "the passes of the selected hit are lit" {
  tab = open_tab("/")
  tab.click("Bell 14")

  // Passes 210 and 420 end the seventh row and the fourteenth.
  expect drawn(tab, ".lit") == "M1198 202h36v28H1198zM1198 426h36v28H1198z"
}

test "the map follows an edit" {
  tab = open_tab("/")
  expect tab.has_text(css(".summary"), "A cycle of 420 passes · 48 distinct bars")
  tab.right_click("Bell 12")
  expect tab.has_text(css(".summary"), "A cycle of 60 passes · 24 distinct bars")
  expect drawn(tab, ".repeats").bytes.count(it => it == 'M') == 240 - 60
}

test "a pass beyond the map is marked at the one that it repeats" {
  tab = open_tab("/")
  go_to(tab, "4232")
  expect tab.is_visible("Pass 4,232 repeats pass 32.")
  expect tab.attribute(css(".here"), "transform") == "translate(76 40)"
}

test "a pass beyond the map never repeats one in the lead-in" {
  tab = open_tab(lead_in_link)
  for (pass, original) in [(241, 4), (242, 5), (243, 3)] {
    go_to(tab, "{pass}")
    expect tab.texts(css(".legend strong")) == ["Pass {pass} repeats pass {original}."]
    expect tab.attribute(css(".here"), "transform") == "translate({40 * original - 4} 8)"
  }

  // The last tile is a repeat too, but it's on the map.
  go_to(tab, "240")
  expect tab.texts(css(".legend strong")) == []
  expect tab.attribute(css(".here"), "transform") == "translate(956 296)"
}

test "the lead-in is drawn once, and counts toward the running time" {
  tab = open_tab(lead_in_link)
  expect tab.texts(css(".summary"))
    == ["A cycle of 3 passes, after a lead-in of 2 · 5 distinct bars · 0:10 long"]
  expect drawn(tab, ".strokes.voice-bell") == "M45 12v3"
  expect drawn(tab, ".strokes.voice-bass").bytes.count(it => it == 'M') == 240 / 3
  expect drawn(tab, ".repeats").starts_with("M238 10h")  // That's pass 6.
  expect drawn(tab, ".returns") == "M38 10h36v28H38zM78 10h36v28H78z"
  tab.click("Keys 6")
  expect drawn(tab, ".lit") == "M78 10h36v28H78z"
}

test "with sections, a lead-in adds nothing to the running time" {
  tab = open_tab(track_link)
  expect tab.texts(css(".summary")) == ["A cycle of 28 passes · 7 distinct bars · 0:56 long"]
  click_each(tab, ["Bell 9", "Echo of…", "Snare 16"])
  expect tab.texts(css(".summary"))
    == ["A cycle of 28 passes, after a lead-in of 1 · 8 distinct bars · 0:56 long"]
}

test "the map shows where each section starts, and no hit of a voice that's off" {
  tab = open_tab(track_link)
  expect tab.texts(css(".band"))[..6]
    == ["1. Intro", "2. Verse", "3. Drop", "3. Drop", "1. Intro", "2. Verse"]
  expect tab.count(css(".band.start")) == 8 * 3 + 2
  expect tab.texts(css(".band.start[transform='translate(836 8)']")) == ["3. Drop"]

  // The kick first plays in pass 5. It's off in 4 passes of each of the map's 9 cycles.
  expect drawn(tab, ".strokes.voice-kick").starts_with("M201 59v3")
  expect drawn(tab, ".strokes.voice-kick").bytes.count(it => it == 'M') == 240 - 9 * 4
}

test "a title that has no room is cut, but keeps its number" {
  tab = open_tab("/#90-50.0_1_0_c_496e74726f.1_2_0_c_507265636f727573")
  expect tab.texts(css(".band"))[..2] == ["1", "2. Pre…"]
}

test "clicking a tile jumps to its pass" {
  tab = open_tab("/")
  tab.resize(1360, 1100)
  tab.point_at(css(".markers"), 256.0, 88.0)
  expect tab.texts(css(".hovered")) == ["66"]
  tab.pointer_down()
  tab.pointer_up()
  expect tab.value("Pass") == "66"
}

test "clicking a flag's number jumps to the bar that it flags" {
  tab = open_tab("/")
  tab.resize(1360, 1100)
  tab.point_at(css(".markers"), 794.0, 134.0)
  tab.pointer_down()
  tab.pointer_up()
  expect tab.value("Pass") == "140"
}

test "all of a flag leads to its own bar, and the tiles around it to theirs" {
  set_time_limit(120s)
  tab = open_tab("/")
  tab.resize(1360, 1100)
  for pass in [420, 210, 140, 280, 175, 315] {
    (x, y) = (36 + (pass - 1) % 30 * 40, 8 + (pass - 1) / 30 * 32)
    for (across, down, expected) in [
      (-4, -3, pass), (6, -3, pass), (-4, 7, pass), (6, 7, pass), (1, -6, pass), (-7, 2, pass),
      (-8, -8, pass - 31), (1, -10, pass - 30), (-11, 2, pass - 1),
    ] {
      tab.point_at(css(".markers"), F64(x + across), F64(y + down))
      expect tab.texts(css(".hovered")) == ["{expected}"]
    }
  }
}

test "the arrow keys move about the map" {
  tab = open_tab("/")
  for key in ["up", "down", "down", "right"] { tab.press_in(css(".markers"), key) }
  expect tab.value("Pass") == "62"
}

test "the keyboard can reach the right of the map in a narrow window" {
  tab = open_tab("/")
  tab.resize(500, 800)
  tab.focus(css(".markers"))
  for _ in 0..28 { tab.press("right") }
  expect tab.bounding_box(css(".here")).x < 500.0
}

test "the running time follows the tempo" {
  tab = open_tab("/")
  expect tab.has_text(css(".summary"), "· 15:00 long")
  tab.type("Tempo", "110")
  expect tab.has_text(css(".summary"), "· 15:16 long")
}

test "an impossible hit is listed, but one that waits for the last pass of the cycle isn't" {
  tab = open_tab("/")
  click_each(tab, ["Bell 14", "Only if…", "Snare 16"])
  expect tab.is_visible("Next plays in pass 420") and tab.count(css(".never")) == 0
  click_each(tab, ["Unless…", "Bass 9", "Hat 3"])
  expect tab.texts(css(".never button")) == ["Bell 14"]
  expect pad_state(tab, "Bell 14") == "impossible"
  tab.click("Explain Bell 14")
  expect tab.has_text(css(".rate"), "Impossible.")
}

test "each row is labeled with its first pass" {
  expect open_tab("/").texts(css(".picture text")) == List.filled_by(14, row => "{30 * row + 1}")
}
