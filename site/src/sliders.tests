// touch.tests has what a finger does to them, and undo.tests how their changes are undone.
import test_tabs { open_tab }
import ./speaker { Speaker }
import ./tab_helpers { MuteSpeaker, tempo_and_swing }

with test_tabs, Speaker = MuteSpeaker {}

test "the swing goes from 50% to 75%" {
  set_time_limit(120s)
  tab = open_tab("/")
  for (key, swing) in [("end", "75%"), ("home", "50%")] {
    tab.press_in("Swing", key)
    expect tempo_and_swing(tab) == ["112", swing]
  }
}
