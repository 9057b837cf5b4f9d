// Tests of the page as a whole. Each subject has its own file in ui/.
import test_tabs { css, open_tab }

with test_tabs

test "the page fits a phone" {
  set_time_limit(120s)
  tab = open_tab("/")
  tab.resize(360, 740)
  expect not tab.overflows_horizontally(css("html"))
}

test "random use doesn't break the page" {
  set_time_limit(180s)
  open_tab("/").run_random_steps(60)
}
