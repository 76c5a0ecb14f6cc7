import test_tabs { open_tab, role }
import ./speaker { Speaker }
import ./tab_helpers { MuteSpeaker }

with test_tabs, Speaker = MuteSpeaker {}

test "the help lists both keys that slide a row" {
  tab = open_tab("/")
  tab.click("Help")
  for text in ["Slide row left", "Slide row right", "[", "]"] {
    expect tab.has_text(role(:dialog), text)
  }
}
