import test_tabs { BrowserTab, css, open_tab }
import ./speaker { Speaker }
import ./tab_helpers { MuteSpeaker, click_each, listed, on_show, open_name, pad_state, saved_as }

with test_tabs, Speaker = MuteSpeaker {}

test "a song outlasts a reload, and is the same in a second tab" {
  other = open_tab("/")
  other.click("Clap 1")
  tab = open_tab("/")
  click_each(tab, ["Clap 2", "Every nth"])
  tab.type("Tempo", "90")
  expect pad_state(other, "Clap 2") == "quiet" and other.is_disabled("Undo")
  tab.reload()
  expect (pad_state(tab, "Clap 1"), pad_state(tab, "Clap 2")) == ("fires", "quiet")
  expect tab.value("Tempo") == "90"
}

test "listening to a song from the menu doesn't lose your own" {
  tab = open_tab("/")
  click_each(tab, ["Clap 2", "Start from", "First Steps"])
  expect tab.value("Tempo") == "96"
  tab.reload()
  expect pad_state(tab, "Clap 2") == "fires"
}

test "changing a song from the menu keeps both it and your own" {
  tab = open_tab("/")
  expect listed(tab) == []
  click_each(tab, ["Clap 2", "Start from", "First Steps"])
  tab.type("Tempo", "100")
  tab.reload()
  expect tab.value("Tempo") == "100" and tab.has_text(css(".summary"), "A cycle of 12 passes")
  expect listed(tab) == ["Song 2", "Song 1"] and open_name(tab) == "Song 2"

  click_each(tab, ["Next pass", "Song 1"])
  expect tab.value("Tempo") == "112" and tab.value("Pass") == "1"
  expect pad_state(tab, "Clap 2") == "fires" and tab.count(css(".pad.vacant")) == 99
  expect listed(tab) == ["Song 2", "Song 1"] and open_name(tab) == "Song 1"
}

test "an undo, a redo and a change to a preset are each saved" {
  tab = open_tab("/#90-50")
  click_each(tab, ["Clap 2", "Clap 3", "Undo"])
  expect saved_as("Song 1") == "v90-50-81_0z"
  tab.click("Redo")
  expect saved_as("Song 1") == "v90-50-81_0-82_0z"
  click_each(tab, ["Start from", "Empty bar"])
  expect listed(tab) == ["Song 1"]
  tab.click("Kick 1")
  expect (saved_as("Song 1"), saved_as("Song 2")) == ("v90-50-81_0-82_0z", "v110-50-112_0z")
}

test "a link's song is saved only once it's changed" {
  is_changed = each(true, false)
  tab = open_tab("/")
  tab.click("Clap 2")
  tab.visit("/#90-50-112_0")
  expect tab.count(css(".pad.vacant")) == 127
  if is_changed { tab.click("Hat 1") } else { tab.right_click("Hat 1") }
  tab.reload()
  expect tab.count(css(".pad.vacant")) == if is_changed { 126 } else { 99 }
}

test "going back or forward to a link's song doesn't save it over your own" {
  tab = open_tab("/#90-50")
  tab.click("Clap 2")
  tab.visit("/#100-50-112_0")
  tab.visit("/#110-50-113_0")
  for (button, tempo) in [("Undo", "100"), ("Undo", "90"), ("Redo", "100"), ("Redo", "110")] {
    tab.click(button)
    expect tab.value("Tempo") == tempo and listed(tab) == ["Song 1"]
    expect saved_as("Song 1") == "v90-50-81_0z"
  }
}

test "undoing the change to a link's song leaves just your own saved" {
  tab = open_tab("/#90-50")
  tab.click("Clap 2")
  tab.visit("/#100-50-112_0")
  tab.type("Swing", "60")
  expect saved_as("Song 2") == "v100-60-112_0z"
  tab.click("Undo")
  expect tab.value("Tempo") == "100" and on_show(open_tab("/")) == "v90-50-81_0z"
}

test "a link to the very song that's open is still only tried" {
  tab = open_tab("/#90-50")
  tab.click("Clap 2")
  tab.visit("/#{on_show(tab)}")
  tab.click("Clap 3")
  expect (saved_as("Song 1"), saved_as("Song 2")) == ("v90-50-81_0z", "v90-50-81_0-82_0z")
}

// Opens the page in a browser where the version before My songs saved Kick 1 alone.
fn open_with_kick() -> BrowserTab {
  tab = open_tab("/")
  tab.store(:unsent, "song", "90-50-112_0")
  tab.reload()
  tab
}

test "the song from before is Song 1, and a link's joins it from its first change" {
  tab = open_with_kick()
  expect on_show(tab) == "v90-50-112_0z" and open_name(tab) == "Song 1"
  expect tab.count(css(".trying")) == 0
  tab.visit("/#100-60-81_0")
  expect listed(tab) == ["Song 1"] and open_name(tab) is none and tab.count(css(".trying")) == 1
  both = "Song 2, Song 1"
  for (button, names) in [("Kick 5", both), ("Undo", "Song 1"), ("Redo", both)] {
    tab.click(button)
    expect listed(tab).join(", ") == names
    expect saved_as("Song 1") == "v90-50-112_0z"
  }
}

test "a song that an earlier version saved is still there" {
  tab = open_tab("/")
  tab.store(:local, "song", "90-50-112_0")
  tab.reload()
  tab.click("Clap 2")
  tab.reload()
  expect tab.value("Tempo") == "90" and tab.count(css(".pad.vacant")) == 126
}

test "a saved song that can't be read is left where it is" {
  tab = open_tab("/")
  tab.store(:unsent, "song", "90-50-nonsense")
  tab.reload()
  tab.click("Clap 2")
  expect tab.stored(:unsent, "song") == "90-50-nonsense" and listed(tab) == ["Song 1"]
}

test "what a tab with the earlier page saves later is listed too" {
  tab = open_with_kick()
  tab.click("Clap 2")
  tab.store(:unsent, "song", "70-50")
  expect listed(tab) == ["Song 1", "Song 1"] and on_show(tab) == "v90-50-112_0-81_0z"
  tab.click(css("li:last-child .song"))
  expect on_show(tab) == "v70-50z"
}

test "a friend's song stays open while you work on your own in another tab" {
  own = open_tab("/")
  own.click("Clap 1")
  friends = open_tab("/#90-50-112_0")
  own.click("Clap 2")
  expect friends.value("Tempo") == "90" and friends.count(css(".pad.vacant")) == 127
  if each(true, false) { friends.reload() } else { friends.click("Undo") }
  expect pad_state(friends, "Clap 2") == "fires"
}

test "tabs on different songs leave each other's song and Undo alone" {
  (a, b) = (open_with_kick(), open_tab("/#90-50"))
  b.click("Kick 1")
  a.click("Clap 2")
  b.click("Hat 3")
  a.click("Undo")
  expect (on_show(a), on_show(b)) == ("v90-50-112_0z", "v90-50-112_0-66_0z")
  expect (saved_as("Song 1"), saved_as("Song 2")) == (on_show(a), on_show(b))
  b.click("Undo")
  expect on_show(b) == "v90-50-112_0z"
  for tab in [a, b] {
    expect listed(tab) == ["Song 2", "Song 1"]
    tab.reload()
    expect listed(tab) == ["Song 2", "Song 1"]
  }
}

test "Undo goes back to a song that another tab has changed, and doesn't erase that change" {
  (a, b) = (open_with_kick(), open_tab("/"))
  click_each(a, ["Clap 2", "Start from", "Empty bar"])
  b.click("Hat 3")
  a.click("Undo")
  expect on_show(a) == "v90-50-112_0-81_0-66_0z" and a.is_disabled("Undo")
}

test "a record that can't be read doesn't take the other songs with it" {
  tab = open_tab("/")
  tab.click("Clap 2")
  tab.store_file("songs/damaged", "\{\"song\":".bytes)
  tab.reload()
  expect listed(tab) == ["Song 1"] and pad_state(tab, "Clap 2") == "fires"
}

fn rename(tab: BrowserTab, old_name: Str, name: Str) {
  tab.click("Rename {old_name}")
  tab.type("Name", name)
  tab.press("enter")
}

test "a new name isn't a change, can't be blank, and frees its number" {
  (tab, other) = (open_with_kick(), open_tab("/#90-50"))
  other.click("Kick 1")
  rename(tab, "Song 1", " Night bus ")
  expect listed(other) == ["Song 2", "Night bus"] and tab.is_disabled("Undo")

  rename(tab, "Night bus", "   ")
  expect tab.is_visible("A name can't be blank.")
  tab.click("Cancel")
  expect listed(tab) == ["Song 2", "Night bus"]

  click_each(tab, ["Start from", "Empty bar", "Kick 1"])
  tab.reload()
  expect listed(tab) == ["Song 1", "Song 2", "Night bus"]
  expect saved_as("Night bus") == "v90-50-112_0z"
}

test "names may repeat, and outlast an Undo and a Redo of the first change" {
  tab = open_with_kick()
  click_each(tab, ["Start from", "Empty bar", "Kick 1"])
  rename(tab, "Song 2", "Night bus")
  rename(tab, "Song 1", "Night bus")
  tab.click("Undo")
  expect listed(tab) == ["Night bus"]
  tab.click("Redo")
  expect listed(tab) == ["Night bus", "Night bus"] and on_show(tab) == "v110-50-112_0z"
}

test "a long name fits a phone" {
  tab = open_with_kick()
  tab.resize(390, 800)
  rename(tab, "Song 1", "W".repeat(60))
  expect not tab.overflows_horizontally(css("html, .panel, .songs"))
}

test "deleting asks first, and leaves the song on show in both tabs, to be tried" {
  tabs = [open_with_kick(), open_tab("/")]
  click_each(tabs[0], ["Delete Song 1", "Cancel"])
  for tab in tabs {
    expect listed(tab) == ["Song 1"] and open_name(tab) == "Song 1"
  }

  click_each(tabs[0], ["Delete Song 1", "Delete"])
  for tab in tabs { expect listed(tab) == [] and on_show(tab) == "v90-50-112_0z" }
  expect listed(open_tab("/")) == []
  tabs[1].click("Clap 2")
  expect listed(tabs[0]) == ["Song 1"] and saved_as("Song 1") == "v90-50-112_0-81_0z"
  expect on_show(tabs[0]) == "v90-50-112_0z"
}

test "no Undo or Redo, in either tab, brings a deleted song back" {
  tab = open_tab("/#90-50")
  click_each(tab, ["Clap 1", "Clap 2", "Clap 3", "Undo"])
  other = open_tab("/")
  click_each(each(tab, other), ["Delete Song 1", "Delete"])
  expect on_show(tab) == "v90-50-80_0-81_0z" and tab.is_disabled("Redo")
  for key in ["ctrl+z", "ctrl+z", "ctrl+shift+z", "ctrl+shift+z"] {
    for it in [tab, other] { it.press(key) }
    expect listed(tab) == [] and listed(other) == []
  }
}

test "a song that's deleted in another tab can't go on being renamed" {
  (tab, other) = (open_with_kick(), open_tab("/"))
  tab.click("Rename Song 1")
  expect tab.is_visible("Rename this song")
  click_each(other, ["Delete Song 1", "Delete"])
  expect not tab.is_visible("Rename this song")
}

test "a song that's deleted just after its first change was undone stays deleted" {
  tab = open_tab("/#90-50")
  tab.click("Clap 1")
  other = open_tab("/")
  other.click("Delete Song 1")
  tab.click("Undo")
  other.click("Delete")
  tab.click("Redo")
  expect listed(tab) == []
  tab.click("Clap 2")
  expect listed(other) == ["Song 1"] and saved_as("Song 1") == "v90-50-80_0-81_0z"
}

test "if the browser won't save, the page says so until it does" {
  warning = "This browser won't save your songs. To keep the one on show, copy its link."
  tab = open_with_kick()
  tab.set_storage_full(true)
  expect not tab.is_visible(warning)
  click_each(tab, ["Clap 2", "Start from", "Empty bar", "Kick 1"])
  expect tab.is_visible(warning)
    and tab.is_visible("Your changes couldn't be saved on this device.")
  expect listed(tab) == ["Song 2", "Song 1"]
  tab.set_storage_full(false)
  tab.click("Kick 2")
  expect not tab.is_visible(warning) and saved_as("Song 1") == "v90-50-112_0-81_0z"
}
