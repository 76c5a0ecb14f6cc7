import test_tabs { BrowserTab, css, open_tab, wait }
import ./speaker { Speaker }
import ./tab_helpers { MuteSpeaker, edit_verse, listed, open_name, outline, summary }

with test_tabs, Speaker = MuteSpeaker {}

const name = "Name of section 2"

test "Escape puts a field back, and leaving it then changes nothing" {
  tab = open_tab("/")
  edit_verse(tab)
  for (field, typed, was) in [
    ("Pass", "40", "1"),
    (name, "Chorus", "Verse"),
    ("Passes", "12", "16"),
  ] {
    tab.type(field, typed)
    tab.press("escape")
    expect tab.value(field) == was
    tab.press("tab")
    expect tab.value(field) == was and tab.is_visible("Done") and listed(tab) == []
  }
}

test "Tab keeps what was typed, and each field is a change of its own" {
  tab = open_tab("/")
  edit_verse(tab)
  tab.type(name, "Chorus")
  tab.press("tab")
  expect tab.is_focused("Passes")
  tab.type("Passes", "12")
  for key in ["tab", "space"] { tab.press(key) }
  expect outline(tab).contains("2. Chorus 12,") and tab.is_checked("Bell")
  expect summary(tab).starts_with("A cycle of 32 passes") and tab.is_visible("Play")

  for (section, songs) in [("2. Chorus 12,", 1), ("2. Chorus 16,", 1), ("2. Verse 16,", 0)] {
    tab.click("Undo")
    expect outline(tab).contains(section) and listed(tab).size == songs
    expect not tab.is_checked("Bell")
  }
}

// Presses the middle of a control, and lets go in the same spot, wherever the control is by then.
fn click_slowly(tab: BrowserTab, target: Str) {
  tab.hover(target)
  tab.pointer_down()
  wait(100ms)
  tab.pointer_up()
}

test "a click after a typed name keeps the name, and then works its control" {
  set_time_limit(240s)
  (width, typed) =
    each((1920, "Second verse"), (1280, "Instrumental break"), (1400, "Instrumental break"))
  tab = open_tab("/")
  tab.resize(width, 1080)
  edit_verse(tab)
  renamed = "1. Intro 4, 2. {typed} 16, 3. Break 4, 4. Drop 8, 5. Outro 4"
  for control in ["Copy section", "Snare", "Done", "Remove section"] {
    if not tab.is_visible("Done") { tab.click("Edit 2. Verse") }
    tab.type(name, typed)
    click_slowly(tab, control)
    match control {
      "Copy section" => {
        expect outline(tab).contains("2. {typed} 16, 3. {typed} 16, 4. Break")
        expect summary(tab).starts_with("A cycle of 52 passes")
      }
      "Snare" => expect not tab.is_checked("Snare")
      "Done" => expect not tab.is_visible("Done")
      else => expect outline(tab) == "1. Intro 4, 2. Break 4, 3. Drop 8, 4. Outro 4"
    }

    if control != "Done" { tab.click("Undo") }
    expect outline(tab) == renamed
    tab.click("Undo")
    expect outline(tab) == renamed.replace(typed, "Verse") and listed(tab) == []
  }
}

test "a click on another song keeps a typed length in the song that it leaves" {
  set_time_limit(120s)
  tab = open_tab("/")
  tab.resize(1920, 1080)
  tab.click("Clap 1")
  edit_verse(tab)
  tab.type("Passes", "12")
  click_slowly(tab, "Song 1")
  expect listed(tab) == ["Song 2", "Song 1"] and open_name(tab) == "Song 1" and outline(tab) == ""
  tab.click("Song 2")
  expect outline(tab) == "1. Intro 4, 2. Verse 12, 3. Break 4, 4. Drop 8, 5. Outro 4"
}

// Taken in turn, each pair of texts moves things about the page, and the last is refused.
const entries = [
  (name, ["A very long name, it", "V", "A very long name, it", " "]),
  ("Passes", ["64", "1", "64", "0"]),
  ("Pass", ["22", "6", "22", "x"]),
]

fn all_shown(tab: BrowserTab) -> (List<Text>, Text) { (tab.texts(css("main")), tab.value("Pass")) }

test "whatever was typed, a click or a tap does what it would have done after Enter" {
  set_time_limit(300s)
  (field, texts) = entries[each(0..entries.size)]
  is_phone = each(false, true)
  (hasty, careful) = (open_tab("/", browser: "hasty"), open_tab("/", browser: "careful"))
  for tab in [hasty, careful] {
    tab.resize(if is_phone { 390 } else { 1400 }, 3000)
    tab.click("Clap 1")
    edit_verse(tab)
    tab.click("Kick 11")
  }

  for turn, control in [
    "The 1st of 2", "5. Outro", "Slide row right", "Keep counting", "Use the selected hit as A",
    css("li:nth-child(4) .jump"), "Undo", "Tempo", css(".next"), "Add section", "Clap 2",
    "Remove hit", "Song 1",
  ] {
    // A finger on a slider doesn't leave the field.
    if is_phone and control == "Tempo" { continue }
    for tab in [hasty, careful] {
      if not tab.is_visible(name) { tab.click(css("li:nth-child(2) .chip .icon")) }
      tab.type(field, texts[turn % texts.size])
      if tab == careful { tab.press("enter") }
      if is_phone { tab.tap(control) } else { click_slowly(tab, control) }
    }

    expect all_shown(hasty) == all_shown(careful)
  }

  // The same changes were made, and in the same order.
  for _ in 0..8 {
    for tab in [hasty, careful] { tab.click("Undo") }
    expect all_shown(hasty) == all_shown(careful)
  }
}

test "a click goes to the pass that was pressed, though a typed length then takes it away" {
  set_time_limit(120s)
  target = each(css(".flag text", text: "1"), css(".rarity", showing: "Pass 24"))
  tab = open_tab("/")
  tab.resize(1920, 1400)
  edit_verse(tab)
  tab.type("Passes", "61")
  click_slowly(tab, target)
  expect tab.value("Pass") == "24" and outline(tab).contains("2. Verse 61")
}

test "what's typed is kept, as the earlier change, when a press turns out not to be a click" {
  set_time_limit(120s)
  tab = open_tab("/")
  tab.resize(1920, 1400)
  edit_verse(tab)
  tab.type("Passes", "12")
  match each(0..3) {
    0 => tab.drag("Move 1. Intro", "3. Break, 4 passes")
    1 => tab.right_click("Kick 1")
    else => tab.type("Swing", "70")
  }

  tab.click("Undo")
  expect outline(tab) == "1. Intro 4, 2. Verse 12, 3. Break 4, 4. Drop 8, 5. Outro 4"
  tab.click("Undo")
  expect listed(tab) == []
}

test "a press that strays off its control works nothing, and keeps what was typed" {
  set_time_limit(120s)
  tab = open_tab("/")
  edit_verse(tab)
  tab.type("Passes", "12")
  tab.hover("Remove section")
  tab.pointer_down()
  tab.point_at("Done", 5.0, 5.0)
  tab.pointer_up()
  expect outline(tab).contains("2. Verse 12") and tab.is_visible("Done")
}
