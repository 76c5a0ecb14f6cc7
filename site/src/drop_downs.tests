// The page's keys, while a drop-down list has the focus.
import test_tabs { BrowserTab, css, open_tab }
import ./helpers { MuteSpeaker, pad_state }
import ./speaker { Speaker }

with test_tabs, Speaker = MuteSpeaker {}

const periods = "Out of how many passes"

fn choose(list: Str, option: Str) -> BrowserTab {
  tab = open_tab("/")
  tab.type(list, option)
  expect tab.is_focused(list)
  tab
}

test "a bracket slides the row after a choice from a list" {
  tab = choose(periods, "of 5")
  tab.press("]")
  expect ["Kick 1", "Kick 2", "Kick 8", "Kick 12"].map(it => pad_state(tab, it))
    == ["vacant", "fires", "fires", "fires"]
  expect tab.texts(css(".inspector :is(b, strong)")) == ["Kick 2", "Except every 5th pass"]
}

test "the full stop and the space bar work after a choice, and the list stays as it is" {
  (list, option) = each((periods, "of 5"), ("Hit A", "Hat 3"), ("Hit B", "Hat 3"))
  tab = choose(list, option)
  chosen = tab.value(list)
  tab.press(".")
  expect tab.value("Pass") == "2"
  tab.press("space")
  expect tab.is_visible("Stop") and tab.value(list) == chosen
  expect tab.count(css("select:open")) == 0
}
