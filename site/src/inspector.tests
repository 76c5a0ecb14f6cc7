import test_tabs { css, open_tab }
import ./sample_links { lead_in_link, track_link }
import ./speaker { Speaker }
import ./tab_helpers { MuteSpeaker, click_each, enter, go_to, selected_tags }

with test_tabs, Speaker = MuteSpeaker {}

test "clicking a hit explains it, condition by condition" {
  tab = open_tab("/")
  go_to(tab, "35")
  tab.click("Bell 14")
  expect tab.texts(css(".inspector h2")) == ["Bell 14 stays quiet in pass 35"]
  expect tab.texts(css(".holds .evidence"))
    == ["Bell 12 plays in pass 35.", "Open hat 15 plays in pass 35."]
  expect tab.texts(css(".inspector li:not(.holds) strong")) == ["Unless Kick 1 plays"]
  expect tab.texts(css(".rate")) == ["Plays in 2 of every 420 passes."]
  tab.click("Next plays in pass 210")
  expect tab.texts(css(".inspector h2")) == ["Bell 14 fires in pass 210"]
  expect tab.count(css(".holds")) == 3
}

test "Why? follows a cause back into the pass before" {
  tab = open_tab("/")
  go_to(tab, "7")
  tab.click("Open hat 1")
  tab.click("Why? Explain Kick 1")
  expect tab.texts(css(".inspector h2")) == ["Kick 1 stays quiet in pass 6"]
  expect tab.texts(css(".evidence")) == ["Pass 6 is the 6th of 6."]
}

test "removing a hit makes those that need it impossible, until it's put back" {
  tab = open_tab("/")
  tab.click("Remove hit")
  expect tab.is_visible("Why did it play?")
  tab.click("Kick 7")
  expect tab.texts(css(".evidence")) == ["There's no hit at Kick 1."]
  expect tab.texts(css(".rate"))
    == ["Impossible. It never plays: the full cycle of 420 passes was checked."]
  expect tab.count(css(".next")) == 0
  tab.click("Kick 1")
  tab.click("Kick 7")
  expect tab.texts(css(".rate")) == ["Plays in every pass."]
}

test "a count shows its own turn, and the turn of the pass on show" {
  tab = open_tab("/")
  go_to(tab, "16")
  expect tab.texts(css(".turn[aria-pressed=true]")) == ["6"]
  expect tab.texts(css(".turn.now")) == ["4"]
}

test "a rate leaves out the lead-in, and Why? stays in the cycle that's on show" {
  tab = open_tab(lead_in_link)
  go_to(tab, "100")
  tab.click("Hat 16")
  expect tab.texts(css(".rate")) == ["Plays in 1 of every 3 passes."]
  tab.click("Keys 6")
  expect tab.texts(css(".rate")) == ["Plays only in the lead-in, and never again."]
  tab.click("Why? Explain Bell 3")
  expect tab.texts(css(".inspector h2")) == ["Bell 3 stays quiet in pass 99"]
}

test "the notes and the chords are named up the scale, and a drum has none" {
  tab = open_tab("/")
  expect tab.texts(css(".notes button")) == []
  tab.click("Bass 1")
  expect tab.texts(css(".notes button")).join(" ") == "A B C D E F G A′"
  tab.click("Keys 1")
  expect tab.texts(css(".notes button")).join(" ") == "Am B° C Dm Em F G Am′"
}

test "Why? leads to a voice that's off, and says in which section" {
  tab = open_tab(track_link)
  go_to(tab, "2")
  click_each(tab, ["Bass 1", "Only if…", "Kick 1", "Why? Explain Kick 1"])
  expect tab.texts(css(".inspector h2")) == ["Kick 1 stays quiet in pass 2"]
  expect tab.texts(css(".inspector li:not(.holds) strong")) == ["Kick is off in Intro"]
  expect tab.texts(css(".rate")) == ["Plays in 24 of every 28 passes."]
  expect not tab.has_text(css(".inspector"), "nothing stops it")
  tab.click("Next plays in pass 5")
  expect tab.count(css(".inspector li")) == 0
    and tab.has_text(css(".inspector"), "nothing stops it")
}

test "in a section, a count shows the turn that the hit really sees" {
  tab = open_tab(track_link)
  go_to(tab, "12")
  tab.click("Clap 13")
  expect tab.texts(css(".evidence")) == ["Pass 12 is the 8th of 8, counting from pass 5."]
  expect tab.texts(css(".turn.now")) == ["8"]
}

test "sections that share a name are told apart by their numbers, until one is renamed" {
  set_time_limit(120s)
  tab = open_tab("/")
  click_each(tab, ["Start from", "Night Drive", "Edit 2. Verse", "Copy section", "Kick 11"])
  expect selected_tags(tab).last() == "Only in 2. Verse or 3. Verse"
  tab.click(css(".ticks label", text: "3. Verse"))
  go_to(tab, "22")
  expect tab.texts(css(".place")) == ["3. Verse, 2 of 16"]
  unmet = css(".inspector li:not(.holds) :is(strong, .evidence)")
  expect tab.texts(unmet) == ["Only in 2. Verse", "Pass 22 is in 3. Verse, which isn't ticked."]
  tab.click("Bell 4")
  expect tab.texts(unmet)[0] == "Bell is off in 3. Verse"
  tab.click("Snare 15")
  expect tab.texts(css(".evidence")) == ["Pass 22 is 3. Verse, 2 of 16."]

  // Each marker is 0xFF, 6, its length and its text.
  tab.click("Save MIDI")
  midi = tab.downloads()[0].text()
  expect midi.split_text("\u{6}\u{5}Verse").list().size == 3 and not midi.contains(". Verse")

  enter(tab, "Name of section 3", "Chorus")
  tab.click("Kick 11")
  expect tab.texts(unmet) == ["Only in Verse", "Pass 22 is in Chorus, which isn't ticked."]
  expect tab.texts(css(".place")) == ["Chorus, 2 of 16"]
}

test "names that differ only by a capital don't get their numbers" {
  tab = open_tab("/")
  click_each(tab, ["Start from", "Night Drive", "Edit 3. Break"])
  enter(tab, "Name of section 3", "verse")
  for (pass, place) in [("5", "Verse, 1 of 16"), ("21", "verse, 1 of 4")] {
    go_to(tab, pass)
    expect tab.texts(css(".place")) == [place]
  }
}
