import test_tabs { BrowserTab, css, open_tab, wait }
import ./model
import ./sample_links { snares_link }
import ./speaker { Speaker }
import ./tab_helpers {
  MuteSpeaker, click_each, hits_of, listed, on_show, pad_state, passes_of, selected_hit,
  selected_notes, selected_tags,
}

with test_tabs, Speaker = MuteSpeaker {}

const left = "Slide row left"
const right = "Slide row right"

// Kick 1 except every 6th pass, Kick 9 with Echo of Kick 1, Kick 16 on every 4th, Bass 1 on C with
// Only if Kick 1, and Bell 2 on E with After silence.
const first_song = "v120-50-112_0_x66-120_0_h112-127_0_o44-32_2_w112-1_4_sz"
const kicks_slid_right = "v120-50-113_0_x66-121_0_h113-112_0_o44-32_2_w113-1_4_sz"

// Selects a hit, and reads what the explanation gives of it.
fn note_and_tags(tab: BrowserTab, name: Str) -> Text {
  tab.click(name)
  (selected_notes(tab) + selected_tags(tab)).join(", ")
}

fn rests_of(tab: BrowserTab, name: Str, last: Int) -> List<Int> {
  played = passes_of(tab, name, last)
  model.passes(1, last).filter(pass => not played.has(pass))
}

// The hits that are A and B, as both the pickers and the pads have them.
fn hits_a_and_b(tab: BrowserTab) -> List<Text> {
  names = tab.texts(css(".pair option:checked"))
  for i, letter in ["A", "B"] {
    pad = css(".pad[data-letter={letter}]")
    expect names[i]
      == if tab.count(pad) == 0 { "Choose…" } else { tab.attribute(pad, "aria-label") }
  }

  names
}

test "a row slides right with its tags, and After silence hears the step before as it now is" {
  tab = open_tab("/#{first_song}")
  expect passes_of(tab, "Bell 2", 24) == [6, 12, 18, 24]
  click_each(tab, ["Kick 1", right])
  expect selected_hit(tab) == "Kick 2" and tab.count(css(".pad.vacant")) == 123
  expect ["Kick 2", "Kick 10", "Kick 1", "Bass 1"].map(name => note_and_tags(tab, name)) == [
    "Except every 6th pass",
    "The pass after Kick 2 plays",
    "Only every 4th pass",
    "C, Only if Kick 2 plays",
  ]
  expect rests_of(tab, "Bass 1", 24) == [6, 12, 18, 24]
  expect passes_of(tab, "Bell 2", 24) == [6, 18]
}

test "a slide is one change, which is undone, redone, saved and shared" {
  tab = open_tab("/#{first_song}")
  click_each(tab, ["Kick 1", right])
  expect on_show(tab) == kicks_slid_right and listed(tab) == ["Song 1"]
  tab.click("Undo")
  expect on_show(tab) == first_song and listed(tab).is_empty()
  tab.click("Redo")
  expect on_show(tab) == kicks_slid_right
  tab.reload()
  expect on_show(tab) == kicks_slid_right and listed(tab) == ["Song 1"]
  expect note_and_tags(open_tab("/#{on_show(tab)}", browser: "friend"), "Kick 10")
    == "The pass after Kick 2 plays"
}

test "the keys slide each way, and Undo takes back one slide at a time" {
  tab = open_tab("/#{first_song}")
  tab.click("Kick 1")
  tab.press("[")
  expect ["Kick 16", "Kick 8", "Kick 15"].map(name => note_and_tags(tab, name))
    == ["Except every 6th pass", "The pass after Kick 16 plays", "Only every 4th pass"]
  tab.click("Bass 1")
  tab.press("]")
  expect note_and_tags(tab, "Bass 2") == "C, Only if Kick 16 plays"
  expect pad_state(tab, "Bass 1") == "vacant" and rests_of(tab, "Bell 2", 24).is_empty()
  tab.click("Undo")
  expect on_show(tab) == "v120-50-127_0_x66-119_0_h127-126_0_o44-32_2_w127-1_4_sz"
}

test "A and B go along with their row, all the way round" {
  tab = open_tab("/#{first_song}")
  tab.type("Hit A", "Kick 16")
  tab.type("Hit B", "Bass 1")
  click_each(tab, ["Kick 9", right])
  expect hits_a_and_b(tab) == ["Kick 1", "Bass 1"]
  expect tab.texts(css(".forecast")) == ["Both play in pass 4, 3 passes from here."]
  for _ in 0..15 { tab.click(right) }

  expect on_show(tab) == first_song and hits_a_and_b(tab) == ["Kick 16", "Bass 1"]
  click_each(tab, ["Bass 1", left])
  expect hits_a_and_b(tab) == ["Kick 16", "Bass 16"]
}

test "a tag that names an empty pad moves with it, and no other hit becomes A" {
  tab = open_tab("/#{first_song}")
  tab.type("Hit A", "Kick 1")
  tab.right_click("Kick 1")
  click_each(tab, ["Kick 9", right])
  expect ["Kick 1", "Bass 1", "Kick 10"].map(name => note_and_tags(tab, name))
    == ["Only every 4th pass", "C, Only if Kick 2 plays", "The pass after Kick 2 plays"]
  expect ["Kick 2", "Bass 1", "Kick 10"].map(name => pad_state(tab, name))
    == ["vacant", "impossible", "impossible"]
  expect hits_a_and_b(tab) == ["Choose…", "Choose…"]
}

test "After silence, slid to step 1, hears the pass before" {
  tab = open_tab("/#{first_song}")
  click_each(tab, ["Bell 2", left])
  expect note_and_tags(tab, "Bell 1") == "E, Only after a silence"
  expect rests_of(tab, "Bell 1", 14) == [5, 9, 13]
}

test "the keys slide nothing from a field" {
  tab = open_tab("/#{first_song}")
  click_each(tab, ["Bell 2", left, "Add section"])
  tab.press_in(each("Pass", "Name of section 1"), each("[", "]"))
  expect selected_hit(tab) == "Bell 1"
  expect pad_state(tab, "Bell 2") == "vacant" and pad_state(tab, "Bell 16") == "vacant"
}

test "a bracket slides when it's typed with Option or AltGr, but not as the browser's shortcut" {
  tab = open_tab("/#{first_song}")
  tab.click("Kick 9")
  for (keys, then) in [("alt+]", "Kick 10"), ("ctrl+alt+[", "Kick 9"), ("ctrl+[", "Kick 9")] {
    tab.press(keys)
    expect selected_hit(tab) == then
  }

  tab.press_in("Pass", "ctrl+alt+]")
  expect selected_hit(tab) == "Kick 9"
}

test "nothing slides with no hit selected" {
  tab = open_tab("/#{first_song}")
  click_each(tab, ["Kick 9", "Remove hit"])
  before = on_show(tab)
  tab.press(each("[", "]"))
  expect on_show(tab) == before and tab.is_disabled(left) and tab.is_disabled(right)
}

test "a slide that leaves the song as it was moves the choices, and isn't a change" {
  hats = "v120-50{List.filled_by(16, step => "-{64 + step}_0").join("")}z"
  tab = open_tab("/#{hats}")
  click_each(tab, ["Kick 1", "Undo", "Hat 16", "Use the selected hit as A", right])
  expect selected_hit(tab) == "Hat 1" and hits_a_and_b(tab)[0] == "Hat 1"
  expect listed(tab).is_empty() and on_show(tab) == hats and not tab.is_disabled("Redo")
}

test "a slide that would close a circle moves nothing, and names the circle as the grid has it" {
  // Kick 16 has Only if Bell 2, which has After silence. Kick 9 has no part in that.
  song = "v120-50-127_0_w1-1_4_s-120_0z"
  (hit, way_in, way_out) =
    each(("Kick 16", right, left), ("Kick 9", right, left), ("Bell 2", left, right))
  tab = open_tab("/#{song}")
  click_each(tab, [hit, "Use the selected hit as A", way_in])
  expect tab.texts(css(".prompt")) == [
    "Refused, because that makes a circle: Bell 2 would depend on Kick 16, which depends on Bell 2.",
  ]
  expect tab.count(css(".in-circle")) == 2 and tab.count(css(".in-circle.vacant")) == 0
  expect selected_hit(tab) == hit and hits_a_and_b(tab)[0] == hit
  expect on_show(tab) == song and listed(tab).is_empty()
  tab.click(way_out)
  expect tab.count(css(".refused")) == 0 and listed(tab) == ["Song 1"]
}

test "Escape clears a refused slide, and leaves its hit selected" {
  tab = open_tab("/#120-50-1_0_s-113_0_w1")
  tab.click("Kick 2")
  tab.press("[")
  expect tab.has_text(css(".prompt"), "Refused") and tab.count(css(".pad.in-circle")) == 2
  tab.press("escape")
  expect not tab.has_text(css(".prompt"), "Refused") and tab.count(css(".pad.in-circle")) == 0
  expect selected_hit(tab) == "Kick 2" and listed(tab) == []
  tab.press("backspace")
  expect hits_of(tab, :kick) == [] and hits_of(tab, :bell) == ["Bell 2"]
}

test "a row slides during playback, where its voice is off, and the pass plays on" {
  tab = open_tab(snares_link)
  tab.click("Play")
  wait(3120ms)
  click_each(tab, ["Snare 5", right])
  wait(20ms)
  expect tab.value("Pass") == "2" and tab.texts(css(".steps .now")) == ["9"]
  expect tab.is_visible("Stop") and pad_state(tab, "Snare 6") == "quiet, voice off"

  // The snare comes in with the verse, at pass 5.
  wait(6s)
  expect tab.value("Pass") == "5" and Speaker.play.calls.size == 1
  expect Speaker.take_back.calls.is_empty() and Speaker.play.calls[0].args.voice == :snare
  tab.click("Stop")
  expect passes_of(tab, "Snare 6", 28) == model.passes(5, 28)
  expect passes_of(tab, "Snare 1", 28) == [20, 28]
}

test "a slide puts away the tag that's in hand" {
  tab = open_tab("/#{first_song}")
  click_each(tab, ["Kick 1", "Unless…", right, "Bell 2"])
  expect selected_hit(tab) == "Bell 2" and on_show(tab) == kicks_slid_right
}

test "on a phone, both buttons can be tapped, or reached by Tab and pressed again and again" {
  tab = open_tab("/#{first_song}")
  tab.resize(390, 800)
  for box in tab.bounding_boxes(css(".slide button")) {
    expect box.x >= 0.0 and box.x + box.width <= 390.0 and box.height >= 24.0
  }

  // Scrolling brings the buttons under the finger. Done at once, that would pass for a double tap.
  tab.tap("Kick 9")
  wait(1s)
  for button in [left, left, right] { tab.tap(button) }

  expect selected_hit(tab) == "Kick 8"
  tab.focus("Kick 8")
  for key in ["tab", "enter", "enter"] { tab.press(key) }

  expect tab.is_focused(left) and selected_hit(tab) == "Kick 6"
  for key in ["tab", "enter", "enter", "enter"] { tab.press(key) }

  expect tab.is_focused(right) and selected_hit(tab) == "Kick 9" and on_show(tab) == first_song
}
