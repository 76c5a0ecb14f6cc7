import test_tabs { css, open_tab, wait }
import ./speaker { Speaker }
import ./tab_helpers { MuteSpeaker, click_each, listed, on_show, open_name, pad_state }

with test_tabs, Speaker = MuteSpeaker {}

const damaged = "That link is damaged, or its conditions form a circle."

test "a copied link opens the song in a friend's browser" {
  tab = open_tab("/")
  click_each(tab, ["Clap 2", "Copy link"])
  link = tab.copied() else ""
  expect link.starts_with("http")
  friend = open_tab("/#{link.cut('#').1 else ""}", browser: "friend")
  expect pad_state(friend, "Clap 2") == "fires"
}

test "a copied link opens whole, and is refused wherever it's cut short" {
  set_time_limit(120s)
  tab = open_tab("/#90-50-112_0_x66-100_0_u112")
  text = on_show(tab)
  friend = open_tab("/", browser: "friend")
  friend.click("Clap 2")
  for size in reverse 1..text.size {
    wait(10s)
    expect not friend.is_visible(damaged)
    friend.visit("/#{text[..size]}")
    expect friend.is_visible(damaged) and friend.value("Tempo") == "112"
    expect listed(friend) == ["Song 1"] and open_name(friend) == "Song 1"
  }

  friend.visit("/#{text}")
  expect friend.value("Tempo") == "90"
  for pass in 1..=6 {
    expect pad_state(friend, "Snare 5") == if pass == 6 { "fires" } else { "quiet" }
    friend.click("Next pass")
  }
}

test "a link with a circle is refused" {
  tab = open_tab("/#90-50-1_0_u2-2_0_u1")
  expect tab.is_visible(damaged)
  expect tab.value("Tempo") == "112"
}
