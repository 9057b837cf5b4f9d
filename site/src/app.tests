// Tests of the page as a whole. Each subject has its own file in ui/.
import test_tabs { css, open_tab }
import ./ui/playing { price_slider }

with test_tabs

test "README.md's example runs as it's shown" {
  set_time_limit(120s)
  tab = open_tab("/")
  tab.type(price_slider, "10")
  expect tab.texts(css(".preview strong")) == ["Would clear 4 holds now"]
  expect tab.texts(css(".preview li"))[..2]
    == ["Discounts earned $237", "Paid above order prices $98"]
  tab.click("Apply")
  for _ in 0..13 { tab.click("Next week") }
  expect tab.texts(css(".result h2, .result p")) == [
    "The quarter cost $11,141",
    "$10,549 less than if you'd changed nothing. You leave 132 invoices on hold, 19 of them overdue.",
  ]
}

test "the page fits a phone" {
  set_time_limit(120s)
  tab = open_tab("/")
  tab.resize(360, 740)
  expect not tab.overflows_horizontally(css("html"))
}

test "random use doesn't break the page" {
  set_time_limit(180s)
  open_tab("/").run_random_steps(60)
}
