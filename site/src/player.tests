import test_tabs { BrowserTab, css, open_tab, wait }
import ./sample_links { lead_in_link, track_link }
import ./tab_helpers { MuteSpeaker, click_each, go_to, selected_notes }

with test_tabs, Speaker = MuteSpeaker {}

// The sound that was sent at `position`, with its time in milliseconds after the `first`.
fn sound_at(position: Size, first: Size) -> (Int, Text) {
  args = Speaker.play.calls[position].args
  seconds = args.time - Speaker.play.calls[first].args.time
  ((seconds * 1000.0).round().to_int() else -1, "{args.voice.name} {args.note}")
}

fn heard(first: Size, count: Size) -> List<(Int, Text)> {
  List.filled_by(count, i => sound_at(first + i, first)).sorted()
}

// All the sounds, less any of the first `sent_before` that were then taken back.
fn heard_in_the_end(sent_before: Size) -> List<(Int, Text)> {
  var sounds = List<(Int, Text)>()
  for i, call in Speaker.play.calls {
    is_taken_back =
      i < sent_before and Speaker.take_back.calls.any(it => it.args.from <= call.args.time)
    if not is_taken_back { sounds.push(sound_at(i, 0)) }
  }

  sounds.sorted()
}

// At 120 beats a minute and a swing of 60%, the steps take 150 ms and 100 ms by turns.
const sixth_pass: List<(Int, Text)> = [
  (0, "keys 0"), (250, "hat 0"), (500, "snare 0"), (650, "bell 6"), (750, "hat 0"), (900, "hat 0"),
  (1000, "bass 5"), (1000, "keys 5"), (1250, "hat 0"), (1500, "snare 0"), (1750, "hat 0"),
  (1750, "snare 0"),
]

fn open_at_120() -> BrowserTab {
  tab = open_tab("/")
  tab.type("Tempo", "120")
  tab.type("Swing", "60")
  tab
}

test "the sixth pass sounds the same whether it's played up to or jumped to" {
  tab = open_at_120()
  tab.click("Play")
  wait(9820ms)
  played_up = Speaker.play.calls.size
  wait(3s)
  expect heard(played_up, sixth_pass.size) == sixth_pass
  expect tab.value("Pass") == "7"

  jumped = Speaker.play.calls.size
  hushes = Speaker.hush.calls.size
  tab.click("Previous pass")
  expect Speaker.hush.calls.size == hushes + 1
  wait(3s)
  expect heard(jumped, sixth_pass.size) == sixth_pass
}

// The sounds of `lead_in_link` in some passes, with the milliseconds since the first of those
// began.
fn lead_in_sounds(first: Int, last: Int) -> List<(Int, Text)> {
  var sounds = List<(Int, Text)>()
  for number in first..=last {
    start = 2000 * (number - first)
    sounds.push((start, "kick 0"))
    if number == 1 { sounds.push((start + 250, "bell 4")) }
    if number == 2 { sounds.push((start + 650, "keys 2")) }
    if number % 3 == 0 { sounds.push((start + 1000, "bass 5")) }
    if number % 3 == 1 { sounds.push((start + 1900, "hat 0")) }
  }

  sounds
}

test "the cycle goes round and round, and the lead-in never comes back" {
  tab = open_tab(lead_in_link)
  tab.click("Play")
  wait(23820ms)
  expect heard(0, Speaker.play.calls.size) == lead_in_sounds(1, 12)
  expect tab.value("Pass") == "12"
}

test "a jump into the lead-in or a later cycle sounds as playing up to it does" {
  target = each(2, 5, 6, 7, 999_999_999)
  tab = open_tab(lead_in_link)
  tab.click("Play")
  wait(700ms)
  jumped = Speaker.play.calls.size
  go_to(tab, "{target}")
  wait(7820ms)
  expect heard(jumped, Speaker.play.calls.size - jumped) == lead_in_sounds(target, target + 3)
}

test "an edit during playback is heard from then on" {
  tab = open_tab(lead_in_link)
  tab.click("Play")
  wait(5820ms)
  edited = Speaker.play.calls.size
  tab.right_click("Hat 16")
  tab.click("Clap 5")
  wait(2s)
  expect heard(edited, Speaker.play.calls.size - edited) == [(0, "kick 0"), (500, "clap 0")]
}

test "the playhead follows the sound, and stopping stops both" {
  tab = open_at_120()
  tab.click("Play")
  wait(3120ms)
  expect tab.value("Pass") == "2" and tab.texts(css(".steps .now")) == ["9"]
  hushes = Speaker.hush.calls.size
  tab.click("Stop")
  expect Speaker.hush.calls.size == hushes + 1
  sounds = Speaker.play.calls.size
  wait(5s)
  expect Speaker.play.calls.size == sounds
  expect tab.value("Pass") == "2" and tab.count(css(".steps .now")) == 0
}

test "a looped pass is played again until it's let go" {
  tab = open_at_120()
  go_to(tab, "6")
  click_each(tab, ["Loop this pass", "Play"])
  wait(5s)
  expect heard(sixth_pass.size, sixth_pass.size) == sixth_pass
  tab.click("Loop this pass")
  wait(2s)
  expect tab.value("Pass") == "7"
}

test "Loop, pressed just before a pass ends, loops that pass" {
  tab = open_tab(lead_in_link)
  tab.click("Play")
  wait(1960ms)
  tab.click("Loop this pass")
  wait(3s)
  expect tab.value("Pass") == "1"
}

test "at any moment of a pass, switching Loop settles which pass comes next" {
  is_looped = each(true, false)
  moment = Duration.from_ms(each(10, 70, 230, 1000, 1700, 1790, 1850, 1900, 1970, 2030))
  tab = open_tab(lead_in_link)
  if not is_looped { tab.click("Loop this pass") }
  tab.click("Play")
  wait(moment)
  expect tab.value("Pass") == "1"
  sent_before = Speaker.play.calls.size
  tab.click("Loop this pass")
  wait(3820ms - moment)

  following = if is_looped { 1 } else { 2 }
  expect tab.value("Pass") == "{following}"
  expect heard_in_the_end(sent_before)
    == lead_in_sounds(1, 1) + lead_in_sounds(following, following).map(it => (it.0 + 2000, it.1))
}

test "playback doesn't overwrite a pass that's being typed" {
  tab = open_at_120()
  tab.click("Play")
  tab.type("Pass", "41")
  wait(3s)
  tab.press("enter")
  expect tab.value("Pass") == "41"
}

test "a hit is heard as it's added, and as its note is changed" {
  tab = open_tab("/")
  click_each(tab, ["Keys 2", "Dm"])
  expect heard(0, 2).map(it => it.1) == ["keys 0", "keys 3"]
  expect selected_notes(tab) == ["Dm"]
}

fn voices_heard(first: Size) -> Text {
  heard(first, Speaker.play.calls.size - first).map(it => it.1.cut(' ').0).join(" ")
}

test "a track's passes sound the same whether they're played up to or jumped to" {
  set_time_limit(120s)
  tab = open_tab(track_link)
  (start, run_up) = each(("17", 3), ("20", 0), ("1,000,012", 0))
  go_to(tab, start)
  tab.click("Play")
  wait(2s * run_up + 3820ms)
  expect voices_heard(3 * run_up) == "kick hat snare clap snare kick open snare"
}

test "a voice that's off makes no sound, whether it's played or clicked" {
  tab = open_tab(track_link)
  click_each(tab, ["Kick 1", "Snare 2", "Play"])
  wait(7820ms)
  expect voices_heard(0) == "hat hat hat hat"
  click_each(tab, ["Stop", "Next pass", "Kick 1"])
  expect Speaker.play.calls.size == 5
}

test "a voice that's switched off during playback is silent at once, and the rest play on" {
  tab = open_tab(track_link)
  click_each(tab, ["2. Verse, 16 passes", "Edit 2. Verse", "Play"])

  // The next pass starts at 2,060 ms, and its kick has been handed over by the later of these.
  moment = Duration.from_ms(each(1700, 1900, 2020))
  wait(moment)
  sent_before = Speaker.play.calls.size
  tab.click("Kick")
  wait(3820ms - moment)
  expect tab.value("Pass") == "6"
  expect heard_in_the_end(sent_before)
    == [(0, "kick 0"), (250, "hat 0"), (500, "snare 0"), (2250, "hat 0"), (2500, "snare 0")]
}

test "Loop and a voice's switch both count, in either order, just before a pass ends" {
  // It has Kick 1, Snare 5, and sections A and B of one pass each.
  tab = open_tab("/#120-50-112_0-100_0.0_1_0_c_41.1_1_0_c_42")
  (first, second) = each(("Loop this pass", "Kick"), ("Kick", "Loop this pass"))
  between = each(0ms, 40ms)
  click_each(tab, ["Edit 1. A", "Play"])
  wait(1960ms)
  tab.click(first)
  wait(between)
  sent_before = Speaker.play.calls.size
  tab.click(second)
  wait(2s)
  expect tab.value("Pass") == "1"
  expect heard_in_the_end(sent_before) == [(0, "kick 0"), (500, "snare 0"), (2500, "snare 0")]
}
