import test_tabs { css, open_tab }
import ./sample_links { track_link }
import ./speaker { Speaker }
import ./tab_helpers {
  MuteSpeaker, click_each, enter, go_to, pad_state, passes_of, selected_tags, summary,
}

with test_tabs, Speaker = MuteSpeaker {}

test "each tag becomes its condition" {
  tab = open_tab("/")
  click_each(tab, ["Clap 3", "Every nth", "Except nth", "After silence"])
  click_each(tab, [
    "Only if…", "Hat 3", "Unless…", "Bell 12", "Echo of…", "Bell 3", "After a rest of…", "Hat 8",
  ])
  expect selected_tags(tab) == [
    "Only every 3rd pass", "Except every 6th pass", "Only after a silence", "Only if Hat 3 plays",
    "Unless Bell 12 plays", "The pass after Bell 3 plays", "The pass after Hat 8 rests",
  ]

  // That leaves the odd multiples of 3 that aren't multiples of 7.
  expect tab.texts(css(".rate")) == ["Plays in 60 of every 420 passes."]
}

test "a count's numbers can be changed, and a condition removed" {
  tab = open_tab("/")
  tab.type("Out of how many passes", "of 8")
  expect selected_tags(tab) == ["Except every 8th pass"]
  tab.click("The 1st of 8")
  expect pad_state(tab, "Kick 1") == "quiet"
  expect tab.texts(css(".rate")) == ["Plays in 735 of every 840 passes."]
  click_each(tab, ["Every nth", "The 2nd of 3", "Remove: Except the 1st of every 8 passes"])
  expect selected_tags(tab) == ["Only the 2nd of every 3 passes"]
}

test "a circle is refused and named, and the hit stays as it was" {
  tab = open_tab("/")
  click_each(tab, ["Hat 8", "Unless…", "Kick 7", "Kick 1", "Echo of…", "Bell 9"])
  expect tab.texts(css(".prompt")) == [
    "Refused, because that makes a circle: Kick 1 would depend on Bell 9, which depends on "
      + "Hat 8, which depends on Kick 7, which depends on Kick 1.",
  ]
  expect tab.count(css(".pad.in-circle")) == 4
  expect selected_tags(tab) == ["Except every 6th pass"]
  click_each(tab, ["Unless…", "Kick 1"])
  expect tab.has_text(css(".prompt"), "Kick 1 would depend on itself.")
}

test "a refusal goes when the song changes under it" {
  tab = open_tab("/")
  click_each(tab, ["Clap 2", "Kick 1", "Unless…", "Kick 7"])
  expect tab.count(css(".refused")) == 1
  click_each(tab, each(["Undo"][..], ["Start from", "First Steps"][..], ["Hat 3"][..]))
  expect tab.count(css(".refused")) == 0 and tab.count(css(".in-circle")) == 0
}

test "a tag in hand ignores empty pads, and can be put away" {
  tab = open_tab("/")
  click_each(tab, ["Unless…", "Clap 2"])
  expect pad_state(tab, "Clap 2") == "vacant"
  if each(true, false) { tab.press("escape") } else { tab.click("Unless…") }
  tab.click("Hat 3")
  expect tab.texts(css(".inspector h2")) == ["Hat 3 fires in pass 1"]
}

test "removing the hit that's being tagged puts the tag away" {
  tab = open_tab("/")
  click_each(tab, ["Unless…", "Remove hit"])
  expect tab.is_disabled("Unless…")
  tab.click("Clap 2")
  expect pad_state(tab, "Clap 2") == "fires"
}

test "the same condition isn't added twice" {
  tab = open_tab("/")
  click_each(tab, ["Kick 7", "Only if…", "Kick 1"])
  expect tab.texts(css(".prompt")) == ["Kick 7 already has that condition."]
  expect selected_tags(tab) == ["Only if Kick 1 plays"]
}

test "the sections' tags wait for a section" {
  tab = open_tab("/#90-50-112_0")
  tags = ["Only in…", "Section start", "Section end"]
  expect tags.all(tag => tab.is_disabled(tag))
  tab.click("Add section")
  click_each(tab, tags)
  expect selected_tags(tab)
    == ["Only in Section 1", "Only at a section's start", "Only at a section's end"]
  expect pad_state(tab, "Kick 1") == "impossible"
  enter(tab, "Passes", "1")
  expect tab.texts(css(".rate")) == ["Plays in every pass."]
}

test "Only in… starts with the section on show, and its ticks can be changed" {
  tab = open_tab(track_link)
  go_to(tab, "50")
  click_each(tab, ["Kick 1", "Only in…"])
  expect selected_tags(tab) == ["Only in Drop"] and tab.is_checked("3. Drop")
  tab.press_in("2. Verse", "space")
  expect selected_tags(tab) == ["Only in Verse or Drop"] and tab.is_visible("Play")
  expect tab.texts(css(".rate")) == ["Plays in 24 of every 28 passes."]
  click_each(tab, ["2. Verse", "3. Drop"])
  expect selected_tags(tab) == ["Only in… (none ticked)"]
    and pad_state(tab, "Kick 1") == "impossible"
}

test "a hit that waits for the first section to come again isn't impossible" {
  tab = open_tab(track_link)
  click_each(tab, ["Bell 9", "Echo of…", "Snare 16", "Only in…"])
  expect pad_state(tab, "Bell 9") == "quiet" and passes_of(tab, "Bell 9", 60) == [29, 57]
  expect summary(tab).contains("after a lead-in of 1 ·") and summary(tab).ends_with("0:56 long")
}

test "a count that's longer than its section is impossible, until the section is longer" {
  tab = open_tab(track_link)
  click_each(tab, ["Clap 13", "Only in…", "Edit 1. Intro"])
  expect tab.texts(css(".rate"))
    == ["Impossible. It never plays: the full cycle of 28 passes was checked."]
  enter(tab, "Passes", "8")
  expect summary(tab).starts_with("A cycle of 32") and passes_of(tab, "Clap 13", 32) == [8]
  tab.click("Undo")
  expect pad_state(tab, "Clap 13") == "impossible"
}
