import random
import test_tabs { BrowserTab, open_tab }
import ./helpers { MuteSpeaker, click_each }
import ./speaker { Speaker }

with test_tabs, Speaker = MuteSpeaker {}

type Deed = add_hit | slide | open_link | start_from | undo | redo | reload

fn on_show(tab: BrowserTab) -> Text {
  tab.click("Copy link")
  (tab.copied() else "").cut('#').1 else ""
}

fn saved_text(tab: BrowserTab) -> Text { tab.stored(:unsent, "song") else "" }

// `serial` makes each change, and each link's song, different from all the others.
fn carry_out(tab: BrowserTab, deed: Deed, serial: Int) {
  match deed {
    :add_hit => tab.click("Clap {serial + 1}")
    :slide => tab.type("Tempo", "{150 + serial}")
    :open_link => tab.visit("/#{70 + serial}-50-112_0")
    :start_from => click_each(tab, ["Start from", Preset.all[serial % Preset.all.size].title])
    :undo => tab.press("ctrl+z")
    :redo => tab.press("ctrl+shift+z")
    :reload => tab.reload()
  }
}

test "in two tabs, only your own work is saved, and a song that you're trying stays open" {
  set_time_limit(120s)
  var rng = random.new(each(0..10))
  first = open_tab("/")
  first.store(:unsent, "song", "60-50-0_0")
  tabs = [first, open_tab("/")]
  var made: List<Text> = [saved_text(first)]
  for serial in 0..12 {
    (side, deed) = (rng.below(2), Deed.all[rng.below(Deed.all.size)])
    (tab, other) = (tabs[side], tabs[1 - side])
    (saved_before, other_before) = (saved_text(tab), on_show(other))
    carry_out(tab, deed, serial)
    match deed {
      :add_hit | :slide => {
        made.push(on_show(tab))
        expect saved_text(tab) == on_show(tab)
      }
      :undo | :redo => expect made.has(saved_text(tab))
      :open_link | :start_from | :reload => expect saved_text(tab) == saved_before
    }

    expect on_show(other) == if made.has(other_before) { saved_text(tab) } else { other_before }
  }
}
