import test_tabs { css, open_tab }
import ./speaker { Speaker }
import ./tab_helpers { MuteSpeaker, click_each, go_to, pad_state }

with test_tabs, Speaker = MuteSpeaker {}

const jump = "Jump to their next meeting"

test "the button goes from one meeting to the next" {
  tab = open_tab("/")
  tab.type("Hit B", "Open hat 15")
  expect tab.texts(css(".forecast")) == ["Both play in pass 35, 34 passes from here."]
  click_each(tab, [jump, jump])
  expect tab.value("Pass") == "70"
  expect (pad_state(tab, "Bell 12"), pad_state(tab, "Open hat 15")) == ("fires", "fires")
  expect tab.attribute("Open hat 15", "data-letter") == "B"
}

test "the button goes on past the end of the cycle" {
  tab = open_tab("/")
  go_to(tab, "420")
  tab.click(jump)
  expect tab.value("Pass") == "448"
}

test "hits that shut each other out never meet" {
  tab = open_tab("/")
  click_each(tab, ["Snare 13", "Use the selected hit as A"])
  expect tab.is_disabled(jump)
  expect tab.is_visible("They never play in the same pass. The full cycle was checked.")
}

test "a meeting in the lead-in isn't called never" {
  tab = open_tab("/")
  click_each(tab, ["Clap 1", "After a rest of…", "Snare 5", "Use the selected hit as A"])
  tab.type("Hit B", "Kick 1")
  expect tab.is_visible("They first met in pass 1, and never do after the lead-in.")
}

test "removing one of the pair asks for another" {
  tab = open_tab("/")
  tab.right_click("Clap 13")
  expect tab.is_disabled(jump) and tab.is_visible("Choose two hits.")
  tab.type("Hit B", "Hat 8")
  expect tab.texts(css(".forecast")) == ["Both play in pass 21, 20 passes from here."]
}

test "in the longest track, a 7th pass meets a section's end only if every section keeps counting" {
  counting = each("c", "k")
  var link = "/#120-50-111_0_e-92_0_o77"
  for id in 0..16 { link.add(".{id}_64_0_{counting}_41") }
  tab = open_tab(link)
  tab.click("Snare 16")
  tab.click("Use the selected hit as A")
  expect tab.texts(css(".rate")) == ["Plays in 16 of every 1,024 passes."]
  if counting == "c" {
    expect tab.is_visible("They never play in the same pass. The full cycle was checked.")
    return
  }

  expect tab.texts(css(".rarity small"))[0] == "2 in 1,024"
  for pass in ["448", "896", "1,472"] {
    tab.click("Jump to their next meeting")
    expect tab.value("Pass") == pass
  }
}
