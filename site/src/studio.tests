import random
import test_tabs { BrowserTab, css, open_tab }
import ./link { write_link }
import ./songs_model { Model }
import ./speaker { Speaker }
import ./tab_helpers { MuteSpeaker, click_each, listed, on_show, open_name }

with test_tabs, Speaker = MuteSpeaker {}

type Deed = add_hit | set_tempo | open_link | start_from | choose | delete | undo | redo | reload

fn row(position: Int, control: Str) -> Text { css(".songs li:nth-child({position + 1}) {control}") }

// `serial` makes each change, and each link's song, different from all the others.
fn carry_out(tab: BrowserTab, edit model: Model, side: Int, deed: Deed, serial: Int) {
  match deed {
    :add_hit => {
      tab.click("Clap {serial + 1}")
      if on_show(tab) != model.tabs[side].song { model.change(side, on_show(tab), "") }
    }
    :set_tempo => {
      tab.type("Tempo", "{150 + serial}")
      model.change(side, on_show(tab), "tempo")
    }
    :open_link => {
      tab.visit("/#{70 + serial}-50-112_0")
      model.open(side, "v{70 + serial}-50-112_0z", none)
    }
    :start_from => {
      preset = Preset.all[serial % Preset.all.size]
      click_each(tab, ["Start from", preset.title])
      model.open(side, write_link(preset.song()), none)
    }
    :choose => {
      chosen = copy (model.songs.last() else return)
      tab.click(row(model.songs.size - 1, ".song"))
      model.open(side, chosen.song, chosen.id)
    }
    :delete => {
      chosen = copy (model.songs.first() else return)
      click_each(tab, [row(0, ".delete"), "Delete"])
      model.delete(chosen.id)
    }
    :undo => {
      tab.press("ctrl+z")
      model.undo(side)
    }
    :redo => {
      tab.press("ctrl+shift+z")
      model.redo(side)
    }
    :reload => {
      tab.reload()
      model.reload(side)
    }
  }
}

test "in two tabs, every song is kept, and changes only where it's being edited" {
  set_time_limit(120s)
  var rng = random.new(each(0..10))
  tabs = [open_tab("/"), open_tab("/")]
  var model = Model(write_link(Preset.sixth_time.song()))
  for serial in 0..12 {
    (side, deed) = (rng.below(2), Deed.all[rng.below(Deed.all.size)])
    carry_out(tabs[side], edit model, side, deed, serial)
    for i, tab in tabs {
      expect listed(tab) == model.songs.map(it => it.name) and open_name(tab) == model.open_name(i)
      expect on_show(tab) == model.tabs[i].song
      expect tab.is_disabled("Undo") == model.tabs[i].past.is_empty()
    }
  }

  tabs[0].reload()
  for position, kept in model.songs {
    tabs[0].click(row(position, ".song"))
    expect on_show(tabs[0]) == kept.song
  }
}
