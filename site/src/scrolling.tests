// What a finger does on a phone, where any touch may turn out to be a scroll.
import test_tabs { BrowserTab, css, open_blank_tab }
import ./helpers { MuteSpeaker, click_each, listed, pad_state }
import ./speaker { Speaker }

with test_tabs, Speaker = MuteSpeaker {}

fn open_phone(address: Str) -> BrowserTab {
  tab = open_blank_tab()
  tab.add_touch_screen()
  tab.resize(390, 800)
  tab.visit(address)
  tab
}

fn is_scrolled(tab: BrowserTab) -> Bool { tab.bounding_box(css(".page")).y < 0.0 }

// Puts a finger near a slider's right end, and moves it by so much, without lifting it.
fn push(tab: BrowserTab, slider: Str, across: F64, down: F64) {
  box = tab.bounding_box(slider)
  (x, y) = (box.width - 10.0, box.height / 2.0)
  tab.finger_down(slider, x, y)
  tab.finger_move(slider, x + across, y + down)
}

fn swipe(tab: BrowserTab, slider: Str, across: F64, down: F64) {
  push(tab, slider, across, down)
  tab.finger_up()
}

fn readings(tab: BrowserTab) -> List<Text> { tab.texts(css(".reading")) }

test "a swipe up from a slider scrolls the page, and leaves the song alone" {
  set_time_limit(120s)
  tab = open_phone("/")
  swipe(tab, each("Tempo", "Swing"), 0.0, -150.0)
  expect is_scrolled(tab) and readings(tab) == ["112", "56%"]
  expect (tab.value("Tempo"), tab.value("Swing")) == ("112", "56")
  expect listed(tab) == [] and tab.is_disabled("Undo")
}

test "a swipe up from a slider leaves Redo as it was" {
  set_time_limit(120s)
  tab = open_phone("/")
  click_each(tab, ["Clap 1", "Undo"])
  swipe(tab, "Tempo", 0.0, -150.0)
  expect is_scrolled(tab)
  tab.click("Redo")
  expect pad_state(tab, "Clap 1") == "fires" and readings(tab) == ["112", "56%"]
}

test "a sideways drag sets a slider as it goes, and is one step of Undo" {
  set_time_limit(120s)
  tab = open_phone("/")
  push(tab, "Tempo", 60.0, 0.0)
  expect readings(tab) == ["180", "56%"] and listed(tab) == ["Song 1"]
  tab.finger_up()
  expect tab.value("Tempo") == "180" and not is_scrolled(tab)
  tab.click("Undo")
  expect tab.value("Tempo") == "112" and tab.is_disabled("Undo")
}
