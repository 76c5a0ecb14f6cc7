// The page's keys, wherever the focus is.
import test_tabs { BrowserTab, css, open_tab, role }
import ./sample_links { track_link }
import ./speaker { Speaker }
import ./tab_helpers {
  MuteSpeaker, click_each, hits_of, is_looping, pad_state, selected_hit, selected_tags,
}

with test_tabs, Speaker = MuteSpeaker {}

test "the shortcuts do what the help says" {
  tab = open_tab("/")
  tab.click("Clap 2")
  for key in ["ctrl+z", ",", ".", ".", ",", "l", "space"] { tab.press(key) }
  expect pad_state(tab, "Clap 2") == "vacant" and tab.value("Pass") == "2"
  expect tab.is_visible("Stop") and is_looping(tab)
  tab.press("ctrl+shift+z")
  expect pad_state(tab, "Clap 2") == "fires"
  tab.press("?")
  expect tab.is_visible(role(:dialog))
  tab.click("Close")
  expect not tab.is_visible(role(:dialog))
}

test "the space bar acts once when the Play button has the focus" {
  tab = open_tab("/")
  tab.click("Play")
  tab.press("space")
  expect tab.is_visible("Play")
}

test "after a click on a section, the space bar plays from there" {
  tab = open_tab(track_link)
  tab.click("2. Verse, 16 passes")
  tab.press("space")
  expect tab.is_visible("Stop") and tab.value("Pass") == "5"
}

test "the space bar plays from a section's buttons, but works a checkbox" {
  tab = open_tab("/")
  click_each(tab, ["Start from", "Night Drive"])
  tab.press_in("Edit 2. Verse", "space")
  expect tab.is_visible("Stop") and not tab.is_visible("Done")
  tab.press_in("Add section", "space")
  expect tab.is_visible("Play") and tab.count(css(".jump")) == 5
  tab.click("Edit 2. Verse")
  tab.press_in("Keep counting", "space")
  expect tab.is_checked("Keep counting") and tab.is_visible("Play") and tab.is_visible("Done")
}

test "the space bar still plays once Undo has taken away the section that had the focus" {
  tab = open_tab(track_link)
  tab.click("Add section")
  tab.press_in(each("Edit 4. Section 4", "Move 4. Section 4"), "ctrl+z")
  tab.press("space")
  expect tab.count(css(".jump")) == 3 and tab.is_visible("Stop")
}

test "a key that's held switches Loop or Play once, but slides a row at each repeat" {
  tab = open_tab("/")
  tab.click("Kick 1")
  for key in ["l", "space", "]"] {
    tab.key_down(key)
    for _ in 0..3 { tab.key_repeat(key) }
    tab.key_up(key)
  }

  expect is_looping(tab) and tab.is_visible("Stop")
  expect hits_of(tab, :kick) == ["Kick 5", "Kick 11", "Kick 15"]
  tab.click("Undo")
  expect hits_of(tab, :kick) == ["Kick 4", "Kick 10", "Kick 14"]
}

const periods = "Out of how many passes"

fn choose(list: Str, option: Str) -> BrowserTab {
  tab = open_tab("/")
  tab.type(list, option)
  expect tab.is_focused(list)
  tab
}

test "a bracket slides the row after a choice from a list" {
  set_time_limit(120s)
  tab = choose(periods, "of 5")
  tab.press("]")
  expect ["Kick 1", "Kick 2", "Kick 8", "Kick 12"].map(it => pad_state(tab, it))
    == ["vacant", "fires", "fires", "fires"]
  expect selected_hit(tab) == "Kick 2" and selected_tags(tab) == ["Except every 5th pass"]
}

test "the full stop and the space bar work after a choice, and the list stays as it is" {
  set_time_limit(120s)
  (list, option) = each((periods, "of 5"), ("Hit A", "Hat 3"), ("Hit B", "Hat 3"))
  tab = choose(list, option)
  chosen = tab.value(list)
  tab.press(".")
  expect tab.value("Pass") == "2"
  tab.press("space")
  expect tab.is_visible("Stop") and tab.value(list) == chosen
  expect tab.count(css("select:open")) == 0
}

// What the Play button says, the selected hit, the pass, and whether that's looped.
fn transport_and_hit(tab: BrowserTab) -> Text {
  looping = if is_looping(tab) { ", looping" } else { "" }
  selected = selected_hit(tab) else "No hit"
  "{tab.texts(css(".play"))[0]}, {selected} in {tab.value("Pass")}{looping}"
}

test "every key works from every kind of control that isn't typed in" {
  set_time_limit(240s)
  tab = open_tab(track_link)
  click_each(tab, ["Clap 13", "Edit 2. Verse"])
  for control in [
    periods,
    "Hit A",
    "Hit B",
    "Tempo",
    "Snare",
    "Move 1. Intro",
    "Start from",
    "Kick 1",
    css(".markers"),
  ] {
    tab.focus(control)
    for (key, then) in [
      (".", "Play, Clap 13 in 2"), ("l", "Play, Clap 13 in 2, looping"),
      (",", "Play, Clap 13 in 1, looping"), ("l", "Play, Clap 13 in 1"),
      ("]", "Play, Clap 14 in 1"), ("[", "Play, Clap 13 in 1"),
    ] {
      tab.press(key)
      expect transport_and_hit(tab) == then
    }

    // A checkbox and a section's handle need the space bar.
    if control is not "Snare" | "Move 1. Intro" {
      for then in ["Stop", "Play"] {
        tab.press("space")
        expect tab.is_visible(then)
      }
    }

    tab.press("ctrl+z")
    expect pad_state(tab, "Clap 14") == "quiet"
    tab.press("ctrl+shift+z")
    expect pad_state(tab, "Clap 14") == "vacant"
    tab.press_in(control, "?")
    expect tab.is_visible(role(:dialog))
    tab.press("escape")
  }
}

test "a list is opened and changed by the keys, and keeps the page's keys while it's open" {
  set_time_limit(120s)
  (list, before, after) = each((periods, "6", "7"), ("Hit A", "11", "13"), ("Hit B", "92", "100"))
  tab = open_tab("/")
  tab.press_in(list, each("enter", "alt+down"))
  expect tab.count(css("select:open")) == 1 and tab.value(list) == before
  for key in ["]", ".", "down", "enter"] { tab.press(key) }
  expect tab.count(css("select:open")) == 0 and tab.value(list) == after
  expect transport_and_hit(tab) == "Play, Kick 1 in 1"
}

test "a list that has the focus shows what a key has changed" {
  set_time_limit(120s)
  tab = choose("Hit A", "Kick 7")
  tab.press("]")
  expect tab.texts(css("[aria-label='Hit A'] :checked")) == ["Kick 8"]
}

test "a field keeps the keys that are typed in it" {
  set_time_limit(120s)
  tab = open_tab(track_link)
  tab.click("Edit 2. Verse")
  tab.type(each("Name of section 2", "Passes"), "] l.,[? ")
  expect transport_and_hit(tab) == "Play, Kick 1 in 1" and not tab.is_visible(role(:dialog))
}
