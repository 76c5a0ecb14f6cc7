import test_tabs { css, open_tab }
import ./speaker { Speaker }
import ./tab_helpers { MuteSpeaker, click_each, pad_state }

with test_tabs, Speaker = MuteSpeaker {}

// The twelve multiples of 35 each come once in a cycle. These six have the rarest hits.
test "the rarest bars are listed, flagged on the map, and can be jumped to" {
  tab = open_tab("/")
  expect tab.texts(css(".rarity strong")) == [420, 210, 140, 280, 175, 315].map(it => "Pass {it}")
  expect tab.texts(css(".rarity small")) == List.filled(6, "1 in 420")
  expect tab.texts(css(".tied"))[0].starts_with("6 other bars are")
  expect tab.attribute(css(".flag", text: "3"), "transform") == "translate(796 136)"
  expect tab.count(css(".rare-bar[transform='translate(796 136)']")) == 1
  expect tab.attribute(css("li:nth-child(2) .rarity"), "data-tip")
    == "Rarest hits: Bell 14, Bell 12, Snare 15"
  tab.click(css(".rarity strong", text: "Pass 210"))
  expect tab.value("Pass") == "210" and pad_state(tab, "Bell 14") == "fires"
  expect tab.count(css("li:nth-child(2) .rarity rect")) == tab.count(css(".pad.fires"))
}

test "a bar that's only in the lead-in comes first" {
  tab = open_tab("/")
  click_each(tab, ["Clap 1", "After a rest of…", "Snare 5"])
  expect tab.texts(css(".rarity strong"))[0] == "Pass 1"
  expect tab.texts(css(".rarity small"))[0] == "never again"
  expect tab.texts(css(".rarity small"))[1] == "1 in 420"
  expect tab.has_text(
    css(".summary"),
    "A cycle of 420 passes, after a lead-in of 1 · 49 distinct bars",
  )
}

test "a rare bar is outlined each time that it comes in the cycle" {
  tab = open_tab("/")
  click_each(tab, ["Start from", "First Steps"])
  expect tab.texts(css(".rarity strong")) == ["Pass 12", "Pass 4", "Pass 3"]
  expect tab.texts(css(".rarity small")) == ["1 in 12", "2 in 12", "3 in 12"]
  outlines = [3, 4, 6, 8, 9, 12].map(pass => "M{40 * pass - 2} 10h36v28H{40 * pass - 2}z")
  expect tab.attribute(css(".returns"), "d") == outlines.join("")

  // The clap is in the sixth row, on the last step.
  clap = css("li:nth-child(3) .rarity .voice-clap")
  expect tab.attribute(clap, "x") == "15" and tab.attribute(clap, "y") == "5"
}

test "a bar with no hits can be the rarest" {
  tab = open_tab("/#120-50-112_0_x44")
  expect tab.texts(css(".rarity strong")) == ["Pass 4"]
  expect tab.attribute(css(".rarity"), "data-tip") == "Rare for what it leaves out"
}
