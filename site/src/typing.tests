import test_tabs { BrowserTab, css, open_tab, wait }
import ./helpers { MuteSpeaker, click_each, listed, open_name, outline, summary }
import ./speaker { Speaker }

with test_tabs, Speaker = MuteSpeaker {}

const name = "Name of section 2"

fn edit_verse(tab: BrowserTab) {
  click_each(tab, ["Start from", "Night Drive", "Edit 2. Verse"])
}

// Presses the middle of a control, and lets go in the same spot, wherever the control is by then.
fn click_slowly(tab: BrowserTab, target: Str) {
  tab.hover(target)
  tab.pointer_down()
  wait(100ms)
  tab.pointer_up()
}

test "a click after a typed name keeps the name, and then works its control" {
  set_time_limit(240s)
  (width, typed) =
    each((1920, "Second verse"), (1280, "Instrumental break"), (1400, "Instrumental break"))
  tab = open_tab("/")
  tab.resize(width, 1080)
  edit_verse(tab)
  renamed = "1. Intro 4, 2. {typed} 16, 3. Break 4, 4. Drop 8, 5. Outro 4"
  for control in ["Copy section", "Snare", "Done", "Remove section"] {
    if not tab.is_visible("Done") { tab.click("Edit 2. Verse") }
    tab.type(name, typed)
    click_slowly(tab, control)
    match control {
      "Copy section" => {
        expect outline(tab).contains("2. {typed} 16, 3. {typed} 16, 4. Break")
        expect summary(tab).starts_with("A cycle of 52 passes")
      }
      "Snare" => expect not tab.is_checked("Snare")
      "Done" => expect not tab.is_visible("Done")
      else => expect outline(tab) == "1. Intro 4, 2. Break 4, 3. Drop 8, 4. Outro 4"
    }

    if control != "Done" { tab.click("Undo") }
    expect outline(tab) == renamed
    tab.click("Undo")
    expect outline(tab) == renamed.replace(typed, "Verse") and listed(tab) == []
  }
}

test "a click on another song keeps a typed length in the song that it leaves" {
  set_time_limit(120s)
  tab = open_tab("/")
  tab.resize(1920, 1080)
  tab.click("Clap 1")
  edit_verse(tab)
  tab.type("Passes", "12")
  click_slowly(tab, "Song 1")
  expect listed(tab) == ["Song 2", "Song 1"] and open_name(tab) == "Song 1" and outline(tab) == ""
  tab.click("Song 2")
  expect outline(tab) == "1. Intro 4, 2. Verse 12, 3. Break 4, 4. Drop 8, 5. Outro 4"
}
