import test_tabs { BoundingBox, BrowserTab, css, open_tab, wait }
import ./cells { name_of }
import ./model
import ./notation { write_song }
import ./presets { Preset }
import ./random_songs { random_song, random_track }
import ./sample_links { track_link }
import ./tab_helpers { MuteSpeaker, click_each, go_to, pad_state, selected_tags, summary }

with test_tabs, Speaker = MuteSpeaker {}

test "the README's example runs as it's shown" {
  set_time_limit(120s)
  tab = open_tab("/")
  click_each(tab, ["Start from", "Empty bar", "Kick 1", "Except nth"])
  expect selected_tags(tab) == ["Except every 6th pass"]
  expect tab.texts(css(".rarity :is(strong, small)")) == ["Pass 6", "1 in 6"]
  tab.click(css(".rarity"))
  expect tab.texts(css(".inspector h2")) == ["Kick 1 stays quiet in pass 6"]
  expect tab.texts(css(".evidence")) == ["Pass 6 is the 6th of 6."]

  // A pass takes about 2.2 seconds, so these are the middles of passes 6, 11 and 12.
  auditioned = Speaker.play.calls.size
  tab.click("Play")
  for (time, pass, kicks) in [(1s, "6", 0), (11s, "11", 5), (2s, "12", 5)] {
    wait(time)
    expect tab.value("Pass") == pass and Speaker.play.calls.size == auditioned + kicks
  }
}

test "the page fits a phone, with the explanation ahead of the map" {
  tab = open_tab("/")
  tab.resize(390, 800)
  expect not tab.overflows_horizontally(css("html"))
  expect tab.bounding_box(css(".inspector")).y < tab.bounding_box(css(".markers")).y
}

fn lie_within(tab: BrowserTab, selector: Str, width: Int) -> Bool {
  tab.bounding_boxes(css(selector)).all(box => box.x >= 0.0 and box.x + box.width <= F64(width))
}

test "a phone shows every pad and every flag, and a flag leads to its bar" {
  tab = open_tab("/")
  tab.resize(390, 800)
  expect tab.bounding_boxes(css(".pad")).size == 128 and lie_within(tab, ".pad", 390)
  expect tab.bounding_boxes(css(".flag")).size == 6 and lie_within(tab, ".flag", 390)
  for (flag, pass) in [("1", "420"), ("3", "140")] {
    tab.click(css(".flag text", text: flag))
    expect tab.value("Pass") == pass
  }
}

test "at any width, nothing scrolls sideways, and pads and flags are large enough to use" {
  set_time_limit(120s)
  tab = open_tab(
    "/#{write_song(each(Preset.sixth_time, Preset.first_steps, Preset.clockwork).song())}"
  )
  for width in [320, 390, 560, 743, 744, 1140, 1141, 1600] {
    tab.resize(width, 800)
    expect not tab.overflows_horizontally(css("html, .panel"))
    expect lie_within(tab, ".pad, .steps span, .markers, .flag", width)
    expect tab.bounding_boxes(css(".pad")).all(box => box.width >= 24.0 and box.height >= 24.0)
    expect tab.bounding_boxes(css(".flag circle")).all(box => box.width >= 9.5)
  }
}

test "the longest track, with the widest names, fits any width" {
  set_time_limit(120s)
  var link = "/#120-50-112_0_i65535-111_0_e-92_0_o77"
  for id in 0..16 { link.add(".{id}_64_0_c_{"57".repeat(20)}") }
  tab = open_tab(link)
  tab.click("Edit 16. {"W".repeat(20)}")
  expect summary(tab).starts_with("A cycle of 1,024 passes")
  for width in [320, 390, 744, 1141] {
    tab.resize(width, 800)
    expect not tab.overflows_horizontally(css("html, .panel, .chip, .inspector li"))
    expect lie_within(tab, ".place, .tag, .chip, .editor, .ticks label, .markers, .flag", width)
  }
}

// Whether the middle of the target is in the window, and not behind the voices' names.
fn is_in_sight(tab: BrowserTab, target: Str) -> Bool {
  box = tab.bounding_box(target)
  middle = BoundingBox {
    x: box.x + box.width / 2.0,
    y: box.y + box.height / 2.0,
    width: 1.0,
    height: 1.0,
  }

  middle.overlaps(BoundingBox { x: 0.0, y: 0.0, width: 400.0, height: 200.0 })
    and not middle.overlaps(tab.bounding_box(css(".voices")))
}

test "in a small window, whatever the arrow keys move stays in sight" {
  set_time_limit(120s)
  (start, moved, across, down) =
    each((css(".markers"), css(".here"), 29, 13), ("Bell 1", css(".pad:focus"), 15, 7))
  tab = open_tab("/")
  tab.resize(400, 200)
  tab.focus(start)
  for (key, times) in [("right", across), ("down", down), ("left", across), ("up", down)] {
    for _ in 0..times {
      tab.press(key)
      expect is_in_sight(tab, moved)
    }
  }
}

test "random use doesn't break the page" {
  set_time_limit(120s)
  open_tab(each("/", track_link)).run_random_steps(80)
}

test "what the page says of a song's hits agrees with the model" {
  set_time_limit(120s)
  seed = each(0..14)
  song = if seed < 8 { random_song(seed) } else { random_track(seed) }
  hits = song.bar.hits
  (lead_in, cycle) = (model.lead_in(song.bar), model.cycle(song.bar))
  tab = open_tab("/#{write_song(song)}")
  for pass in [1, 300 * cycle + 1] {
    go_to(tab, "{pass}")
    ahead = model.passes(pass + 1, pass + lead_in + cycle)
    for cell, _ in hits {
      is_firing = model.plays(song.bar, cell, pass)
      played = model.passes(1, lead_in + cycle).filter(it => model.plays(song.bar, cell, it))
      state = if is_firing { "fires" } else if played.is_empty() { "impossible" } else { "quiet" }
      off = if model.is_off(song.bar, cell, pass) { ", voice off" } else { "" }
      expect pad_state(tab, name_of(cell)) == "{state}{off}"

      tab.click(name_of(cell))
      verdict = if is_firing { "fires" } else { "stays quiet" }
      expect tab.texts(css(".inspector h2"))
        == ["{name_of(cell)} {verdict} in pass {pass.with_commas()}"]
      expect (tab.count(css(".inspector li:not(.holds)")) == 0) == is_firing

      next = ahead.first_where(it => model.plays(song.bar, cell, it))
      expect tab.texts(css(".next")).first()
        == next.map(it => "Next plays in pass {it.with_commas()}")

      first = hits.keys()[0]
      if cell == first { tab.click("Use the selected hit as A") }
      tab.click("Use the selected hit as B")
      if ahead.first_where(
        it => model.plays(song.bar, first, it) and model.plays(song.bar, cell, it)
      ) is some(meeting) {
        expect tab.has_text(css(".forecast"), "Both play in pass {meeting.with_commas()}, ")
      } else {
        expect tab.is_disabled("Jump to their next meeting")
      }
    }
  }
}
