import test_tabs { BrowserTab, css, open_tab, wait }
import ./link { read_link }
import ./sample_links { track_link }
import ./speaker { Speaker }
import ./tab_helpers {
  MuteSpeaker, click_each, enter, go_to, listed, on_show, outline, pad_state, passes_of, summary,
}

with test_tabs, Speaker = MuteSpeaker {}

fn refusals(tab: BrowserTab) -> List<Text> {
  tab.texts(css(".toast[data-kind=error]")).map(it => Text(it.strip_suffix(" ×") else it))
}

test "Keep counting carries a count on from the section before" {
  tab = open_tab(track_link)
  click_each(tab, ["Edit 2. Verse", "Keep counting"])
  expect passes_of(tab, "Clap 13", 40) == [8, 16, 28, 36]
  go_to(tab, "12")
  expect tab.texts(css(".evidence")) == ["Pass 12 is the 4th of 8, counting from pass 1."]
  click_each(tab, ["Edit 3. Drop", "Keep counting"])
  expect passes_of(tab, "Clap 13", 40) == [8, 16, 24, 36]
}

test "voices are switched for one section, and a circle is refused even if they're off" {
  tab = open_tab(track_link)
  click_each(tab, [
    "Bass 1", "Only if…", "Kick 1", "Edit 1. Intro", "Kick", "Edit 2. Verse", "Bass",
  ])
  expect passes_of(tab, "Bass 1", 22) == [1, 2, 3, 4, 21, 22]
  click_each(tab, ["Edit 1. Intro", "Bass", "Edit 3. Drop", "Bass"])
  expect pad_state(tab, "Bass 1") == "impossible, voice off"
  click_each(tab, ["Kick 1", "Unless…", "Bass 1"])
  expect tab.has_text(css(".prompt"), "Refused, because that makes a circle")
}

test "sections are copied and removed with their ticks, and their tags outlast them" {
  set_time_limit(120s)
  tab = open_tab(track_link)
  tab.focus("Move 3. Drop")
  for key in ["enter", "left", "enter"] { tab.press(key) }
  expect passes_of(tab, "Open hat 1", 28) == [5]
  click_each(tab, ["Edit 2. Drop", "Copy section"])
  expect outline(tab) == "1. Intro 4, 2. Drop 8, 3. Drop 8, 4. Verse 16"
  expect summary(tab).starts_with("A cycle of 36") and passes_of(tab, "Open hat 1", 36) == [5, 13]
  click_each(tab, ["Remove section", "Edit 2. Drop", "Remove section"])
  expect tab.texts(css(".never button")) == ["Open hat 1"]
  tab.click("Undo")
  expect passes_of(tab, "Open hat 1", 28) == [5]
  for name in ["Intro", "Drop", "Verse"] { click_each(tab, ["Edit 1. {name}", "Remove section"]) }
  expect summary(tab).starts_with("A cycle of 8 passes")
  expect tab.texts(css(".never button")) == ["Open hat 1", "Snare 16"]
  tab.click("Kick 1")
  expect tab.texts(css(".rate")) == ["Plays in every pass."]
}

test "a name with any characters outlasts a reload and a link, which is refused if it's cut" {
  set_time_limit(120s)
  tab = open_tab(track_link)
  tab.click("Edit 3. Drop")
  enter(tab, "Name of section 3", "Jazz_2 - #z 100% é")
  text = on_show(tab)
  tab.reload()
  for it in [tab, open_tab("/#{text}", browser: "friend")] {
    expect outline(it) == "1. Intro 4, 2. Verse 16, 3. Jazz_2 - #z 100% é 8"
    expect passes_of(it, "Open hat 1", 28) == [21] and on_show(it) == text
  }

  for size in 1..text.size { expect read_link(text[..size]) is none }
  tab.visit("/#{text[..text.size - 3]}")
  expect refusals(tab) == ["That link is damaged, or its conditions form a circle."]
}

test "a bad name or length is refused with its reason, and changes nothing" {
  set_time_limit(120s)
  tab = open_tab(track_link)
  tab.click("Edit 3. Drop")
  for name in ["   ", "a".repeat(21)] {
    enter(tab, "Name of section 3", name)
    expect refusals(tab) == ["A section's name has 1 to 20 characters, and can't be blank."]
    tab.click(css(".toast[data-kind=error] button"))
  }

  for length in ["0", "65", "", "2.5"] {
    enter(tab, "Passes", length)
    expect refusals(tab) == ["A section's length is a whole number of passes from 1 to 64."]
    tab.click(css(".toast[data-kind=error] button"))
  }

  expect (tab.value("Name of section 3"), tab.value("Passes")) == ("Drop", "8")
  expect outline(tab) == "1. Intro 4, 2. Verse 16, 3. Drop 8" and listed(tab) == []
}

test "a 17th section is refused, whether it's added or copied" {
  set_time_limit(120s)
  tab = open_tab("/#90-50")
  for _ in 0..16 { tab.click("Add section") }
  expect refusals(tab) == []
  tab.click(each("Add section", "Copy section"))
  expect refusals(tab) == ["A song can't have more than 16 sections."]
  expect tab.count(css(".jump")) == 16
}

test "what's typed goes to its own section when another is opened" {
  tab = open_tab(track_link)
  tab.click("Edit 1. Intro")
  tab.type("Passes", "64")
  tab.click("Edit 2. Verse")
  expect outline(tab) == "1. Intro 64, 2. Verse 16, 3. Drop 8" and tab.value("Passes") == "16"
}

test "each edit keeps the pass during playback, and one Undo takes it back whole" {
  set_time_limit(120s)
  tab = open_tab(track_link)
  go_to(tab, "34")
  click_each(tab, ["Play", "Edit 3. Drop"])
  wait(500ms)
  var versions = List<Text>()
  for control in [
    "Name of section 3", "Passes", "Kick", "Keep counting", "Copy section", "Remove section",
    "Add section",
  ] {
    versions.push(on_show(tab))
    if control is "Name of section 3" | "Passes" {
      enter(tab, control, "12")
    } else {
      tab.click(control)
    }

    expect on_show(tab) != versions.last() and tab.value("Pass") == "34"
  }

  for version in reverse versions {
    tab.click("Undo")
    expect on_show(tab) == version
  }

  expect tab.is_visible("Stop") and Speaker.hush.calls.size == 3
}

test "the keyboard reaches a section's settings, and comes back to its row" {
  tab = open_tab(track_link)
  tab.press_in("Edit 1. Intro", "enter")
  for key in ["tab", "tab", "tab", "space"] { tab.press(key) }
  expect tab.texts(css(".voices .off")) == ["Bell off", "Snare off", "Kick off"]
  expect tab.is_visible("Play")
  tab.press_in("Done", "enter")
  expect tab.is_focused("Edit 1. Intro") and not tab.is_visible("Done")
}

test "two tabs edit one song's sections, and what's typed for a removed one goes nowhere" {
  set_time_limit(120s)
  tab = open_tab(track_link)
  click_each(tab, ["Edit 2. Verse", "Keep counting"])
  other = open_tab("/")
  other.click("Edit 3. Drop")
  other.type("Passes", "2")
  tab.click("Remove section")
  other.press("enter")
  expect outline(tab) == "1. Intro 4, 2. Drop 2" and outline(other) == outline(tab)

  other.type("Passes", "3")
  click_each(tab, ["Edit 2. Drop", "Remove section"])
  expect not other.is_visible("Done")
  tab.click("Add section")
  other.click("Edit 2. Section 2")
  expect outline(tab) == "1. Intro 4, 2. Section 2 8" and other.value("Passes") == "8"
}
