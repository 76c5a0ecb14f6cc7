import test_tabs { css, open_tab, wait }
import ./speaker { Speaker }
import ./tab_helpers { MuteSpeaker, click_each, listed, on_show, open_name, pad_state, saved_as }

with test_tabs, Speaker = MuteSpeaker {}

const damaged = "That link is damaged, or its conditions form a circle."

test "a song outlasts a reload, and is the same in a second tab" {
  other = open_tab("/")
  other.click("Clap 1")
  tab = open_tab("/")
  click_each(tab, ["Clap 2", "Every nth"])
  tab.type("Tempo", "90")
  expect pad_state(other, "Clap 2") == "quiet" and other.is_disabled("Undo")
  tab.reload()
  expect (pad_state(tab, "Clap 1"), pad_state(tab, "Clap 2")) == ("fires", "quiet")
  expect tab.value("Tempo") == "90"
}

test "a copied link opens the song in a friend's browser" {
  tab = open_tab("/")
  click_each(tab, ["Clap 2", "Copy link"])
  link = tab.copied() else ""
  expect link.starts_with("http")
  friend = open_tab("/#{link.cut('#').1 else ""}", browser: "friend")
  expect pad_state(friend, "Clap 2") == "fires"
}

test "a copied link opens whole, and is refused wherever it's cut short" {
  set_time_limit(120s)
  tab = open_tab("/#90-50-112_0_x66-100_0_u112")
  text = on_show(tab)
  friend = open_tab("/", browser: "friend")
  friend.click("Clap 2")
  for size in reverse 1..text.size {
    wait(10s)
    expect not friend.is_visible(damaged)
    friend.visit("/#{text[..size]}")
    expect friend.is_visible(damaged) and friend.value("Tempo") == "112"
    expect listed(friend) == ["Song 1"] and open_name(friend) == "Song 1"
  }

  friend.visit("/#{text}")
  expect friend.value("Tempo") == "90"
  for pass in 1..=6 {
    expect pad_state(friend, "Snare 5") == if pass == 6 { "fires" } else { "quiet" }
    friend.click("Next pass")
  }
}

test "a link's song is saved only once it's changed" {
  is_changed = each(true, false)
  tab = open_tab("/")
  tab.click("Clap 2")
  tab.visit("/#90-50-112_0")
  expect tab.count(css(".pad.vacant")) == 127
  if is_changed { tab.click("Hat 1") } else { tab.right_click("Hat 1") }
  tab.reload()
  expect tab.count(css(".pad.vacant")) == if is_changed { 126 } else { 99 }
}

test "going back or forward to a link's song doesn't save it over your own" {
  tab = open_tab("/#90-50")
  tab.click("Clap 2")
  tab.visit("/#100-50-112_0")
  tab.visit("/#110-50-113_0")
  for (button, tempo) in [("Undo", "100"), ("Undo", "90"), ("Redo", "100"), ("Redo", "110")] {
    tab.click(button)
    expect tab.value("Tempo") == tempo and listed(tab) == ["Song 1"]
    expect saved_as("Song 1") == "v90-50-81_0z"
  }
}

test "undoing the change to a link's song leaves just your own saved" {
  tab = open_tab("/#90-50")
  tab.click("Clap 2")
  tab.visit("/#100-50-112_0")
  tab.type("Swing", "60")
  expect saved_as("Song 2") == "v100-60-112_0z"
  tab.click("Undo")
  expect tab.value("Tempo") == "100" and on_show(open_tab("/")) == "v90-50-81_0z"
}

test "a link to the very song that's open is still only tried" {
  tab = open_tab("/#90-50")
  tab.click("Clap 2")
  tab.visit("/#{on_show(tab)}")
  tab.click("Clap 3")
  expect (saved_as("Song 1"), saved_as("Song 2")) == ("v90-50-81_0z", "v90-50-81_0-82_0z")
}

test "an undo, a redo and a change to a preset are each saved" {
  tab = open_tab("/#90-50")
  click_each(tab, ["Clap 2", "Clap 3", "Undo"])
  expect saved_as("Song 1") == "v90-50-81_0z"
  tab.click("Redo")
  expect saved_as("Song 1") == "v90-50-81_0-82_0z"
  click_each(tab, ["Start from", "Empty bar"])
  expect listed(tab) == ["Song 1"]
  tab.click("Kick 1")
  expect (saved_as("Song 1"), saved_as("Song 2")) == ("v90-50-81_0-82_0z", "v110-50-112_0z")
}

test "a link with a circle is refused" {
  tab = open_tab("/#90-50-1_0_u2-2_0_u1")
  expect tab.is_visible(damaged)
  expect tab.value("Tempo") == "112"
}

test "a saved song that can't be read is left where it is" {
  tab = open_tab("/")
  tab.store(:unsent, "song", "90-50-nonsense")
  tab.reload()
  tab.click("Clap 2")
  expect tab.stored(:unsent, "song") == "90-50-nonsense" and listed(tab) == ["Song 1"]
}

test "listening to a song from the menu doesn't lose your own" {
  tab = open_tab("/")
  click_each(tab, ["Clap 2", "Start from", "First Steps"])
  expect tab.value("Tempo") == "96"
  tab.reload()
  expect pad_state(tab, "Clap 2") == "fires"
}

test "a friend's song stays open while you work on your own in another tab" {
  own = open_tab("/")
  own.click("Clap 1")
  friends = open_tab("/#90-50-112_0")
  own.click("Clap 2")
  expect friends.value("Tempo") == "90" and friends.count(css(".pad.vacant")) == 127
  if each(true, false) { friends.reload() } else { friends.click("Undo") }
  expect pad_state(friends, "Clap 2") == "fires"
}

test "a song that an earlier version saved is still there" {
  tab = open_tab("/")
  tab.store(:local, "song", "90-50-112_0")
  tab.reload()
  tab.click("Clap 2")
  tab.reload()
  expect tab.value("Tempo") == "90" and tab.count(css(".pad.vacant")) == 126
}
