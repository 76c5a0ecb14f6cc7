// What a finger does on a phone, where any touch may turn out to be a scroll.
import test_tabs { BrowserTab, css, open_blank_tab }
import ./sample_links { track_link }
import ./speaker { Speaker }
import ./tab_helpers {
  MuteSpeaker, click_each, listed, on_show, outline, pad_state, tempo_and_swing,
}

with test_tabs, Speaker = MuteSpeaker {}

fn open_phone(address: Str) -> BrowserTab {
  tab = open_blank_tab()
  tab.add_touch_screen()
  tab.resize(390, 800)
  tab.visit(address)
  tab
}

fn page_top(tab: BrowserTab) -> F64 { tab.bounding_box(css(".page")).y }

fn is_scrolled(tab: BrowserTab) -> Bool { page_top(tab) < 0.0 }

// Puts a finger near a slider's right end, and moves it by so much, without lifting it.
fn push(tab: BrowserTab, slider: Str, across: F64, down: F64) {
  box = tab.bounding_box(slider)
  (x, y) = (box.width - 10.0, box.height / 2.0)
  tab.finger_down(slider, x, y)
  tab.finger_move(slider, x + across, y + down)
}

fn swipe(tab: BrowserTab, slider: Str, across: F64, down: F64) {
  push(tab, slider, across, down)
  tab.finger_up()
}

test "a swipe up from a slider scrolls the page, and leaves the song alone" {
  set_time_limit(120s)
  tab = open_phone("/")
  swipe(tab, each("Tempo", "Swing"), 0.0, -150.0)
  expect is_scrolled(tab) and tempo_and_swing(tab) == ["112", "56%"]
  expect (tab.value("Tempo"), tab.value("Swing")) == ("112", "56")
  expect listed(tab) == [] and tab.is_disabled("Undo")
}

test "a swipe up from a slider leaves Redo as it was" {
  set_time_limit(120s)
  tab = open_phone("/")
  click_each(tab, ["Clap 1", "Undo"])
  swipe(tab, "Tempo", 0.0, -150.0)
  expect is_scrolled(tab)
  tab.click("Redo")
  expect pad_state(tab, "Clap 1") == "fires" and tempo_and_swing(tab) == ["112", "56%"]
}

test "a sideways drag sets a slider as it goes, and one Undo takes it back" {
  set_time_limit(120s)
  tab = open_phone("/")
  push(tab, "Tempo", 60.0, 0.0)
  expect tempo_and_swing(tab) == ["180", "56%"] and listed(tab) == ["Song 1"]
  tab.finger_up()
  expect tab.value("Tempo") == "180" and not is_scrolled(tab)
  tab.click("Undo")
  expect tab.value("Tempo") == "112" and tab.is_disabled("Undo")
}

test "a tap sets a slider, and so do the mouse and the keys, even straight after a scroll" {
  set_time_limit(120s)
  tab = open_phone("/")
  swipe(tab, "Tempo", 0.0, -50.0)
  tab.press_in("Tempo", "right")
  expect tempo_and_swing(tab) == ["113", "56%"]
  tab.tap("Tempo")
  expect tempo_and_swing(tab) == ["120", "56%"]
  swipe(tab, "Tempo", 0.0, -50.0)
  tab.point_at("Tempo", 1.0, tab.bounding_box("Tempo").height / 2.0)
  tab.pointer_down()
  expect tempo_and_swing(tab) == ["60", "56%"]
  tab.point_at("Tempo", 200.0, 0.0)
  expect tempo_and_swing(tab) == ["180", "56%"]
}

// All that a change to the song would show in, short of copying its link.
fn signs_of_change(tab: BrowserTab) -> (List<Text>, Int, Bool) {
  (
    tab.texts(css(".reading, .jump, .song, .inspector strong")),
    tab.count(css(".pad.vacant")),
    tab.is_disabled("Redo"),
  )
}

test "a touch that scrolls changes nothing, whichever control it starts on" {
  set_time_limit(240s)
  tab = open_phone(track_link)
  click_each(tab, [
    "Edit 2. Verse", "Keep counting", "Open hat 1", "Every nth", "Clap 1", "Undo", "Open hat 1",
  ])
  (song, before) = (on_show(tab), signs_of_change(tab))

  // One control stands for a row of like ones. A touch on a section's handle never scrolls.
  alike = ".pad.vacant, .tag + *, .turn + .turn, label + label > [type=checkbox], li + li .rarity"
  controls = css(":is(button, input, select, .markers):not({alike}, [aria-label^=Move], .toast *)")
  top = page_top(tab)
  for box in tab.bounding_boxes(controls) {
    (x, y) = (box.x + box.width * 0.8, box.y - top + box.height / 2.0)
    if not 0.0 < page_top(tab) + y < 700.0 {
      tab.scroll_by(css("body"), 0.0, page_top(tab) + y - 400.0)
    }

    // A thumb seldom sets off straight.
    from = page_top(tab)
    tab.finger_down(css(".page"), x, y)
    tab.finger_move(css(".page"), x - 6.0, y)
    tab.finger_move(css(".page"), x - 20.0, y + if from < 0.0 { 60.0 } else { -60.0 })
    tab.finger_up()
    expect page_top(tab) != from and signs_of_change(tab) == before
  }

  expect on_show(tab) == song
}

test "a finger that rests on a hit removes it, unless it goes on to scroll" {
  set_time_limit(120s)
  tab = open_phone("/")
  scrolls = each(false, true)
  tab.finger_down("Snare 5", 10.0, 10.0)

  // A phone sends this while the finger is still down.
  tab.fire_event("Snare 5", "contextmenu")
  if scrolls { tab.finger_move("Snare 5", 10.0, -140.0) }
  tab.finger_up()
  expect is_scrolled(tab) == scrolls and listed(tab).is_empty() == scrolls
}

test "a right click removes a hit straight after a scroll from the grid" {
  set_time_limit(120s)
  tab = open_phone("/")
  tab.finger_down("Snare 5", 10.0, 10.0)
  tab.finger_move("Snare 5", 10.0, -140.0)
  tab.finger_up()
  expect is_scrolled(tab)
  tab.right_click("Snare 5")
  expect pad_state(tab, "Snare 5") == "vacant"
}

test "a swipe from a section's handle drags the section, and doesn't scroll" {
  set_time_limit(120s)
  tab = open_phone(track_link)
  tab.scroll_by(css("body"), 0.0, tab.bounding_box("Move 1. Intro").y - 400.0)
  (top, handle) = (page_top(tab), tab.bounding_box("Move 3. Drop"))
  tab.finger_down("Move 3. Drop", 5.0, 5.0)
  tab.finger_move(css(".page"), handle.x, tab.bounding_box("Move 1. Intro").y - top + 5.0)
  tab.finger_up()
  expect outline(tab) == "1. Drop 8, 2. Intro 4, 3. Verse 16" and page_top(tab) == top
}

test "a finger on a slider doesn't leave a field" {
  set_time_limit(120s)
  tab = open_phone("/")
  tab.type("Pass", "6")
  tab.tap("Tempo")
  expect tempo_and_swing(tab) == ["120", "56%"] and tab.is_focused("Pass")
  expect pad_state(tab, "Kick 1") == "fires"
  tab.press("enter")
  expect pad_state(tab, "Kick 1") == "quiet"
}
