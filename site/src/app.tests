import test_tabs { css, open_tab }
import ./helpers { MuteSpeaker }

with test_tabs, Speaker = MuteSpeaker {}

test "the page fits a phone, with the explanation ahead of the map" {
  tab = open_tab("/")
  tab.resize(390, 800)
  expect not tab.overflows_horizontally(css("html"))
  expect tab.bounding_box(css(".inspector")).y < tab.bounding_box(css(".markers")).y
}

test "random use doesn't break the page" {
  set_time_limit(120s)
  open_tab("/").run_random_steps(80)
}
