import test_tabs { open_tab, wait }

test "a real browser plays, jumps and stops without complaint" with test_tabs {
  set_time_limit(120s)
  tab = open_tab("/")
  tab.click("Play")
  wait(2500ms)
  tab.click("Next pass")
  wait(500ms)
  tab.click("Stop")
  expect tab.value("Pass") == "3"
  expect tab.browser_messages() == []
}
