import test_tabs { css, open_tab, wait }
import ./ui/playing { price_slider, save_from_elsewhere }
import ./ui/reading { date }

with test_tabs

test "the clock runs at the chosen speed until it's paused" {
  tab = open_tab("/")
  tab.click("Run")
  wait(3.1s)
  expect date(tab) == "Wed, Mar 3"
  tab.type("Speed", "Fast")
  wait(1.6s)
  tab.click("Pause")
  wait(1m)
  expect date(tab) == "Mon, Mar 8"
}

test "Next week goes to the next Monday" {
  tab = open_tab("/")
  tab.click("Next day")
  tab.click("Next week")
  expect date(tab) == "Mon, Mar 8" and tab.is_visible("Week 2 of 13")
}

test "two tabs show one quarter, and only one of their clocks runs" {
  first = open_tab("/")
  second = open_tab("/")
  first.click("Run")
  wait(500ms)
  second.click("Run")
  wait(4.2s)
  expect date(first) == "Thu, Mar 4" and second.is_visible("Run")
  expect first.texts(css("main")) == second.texts(css("main"))
}

test "a tab that missed another's saves doesn't put the saved quarter back" {
  tab = open_tab("/")
  save_from_elsewhere(tab, Diary { today: 20 }, is_heard: false)
  tab.click("Next day")
  tab.reload()
  expect date(tab) == "Mon, Mar 29"
}

test "a damaged save gives a fresh quarter" {
  tab = open_tab("/")
  tab.store(:local, "quarter", `{"seed": 2, "today": 900, "notes": []}`)
  tab.reload()
  expect date(tab) == "Mon, Mar 1"
  save_from_elsewhere(tab, Diary { today: 9 })
  expect date(tab) == "Fri, Mar 12"
}

test "the office goes on when the browser can't save, and catches up when it can" {
  tab = open_tab("/")
  tab.set_storage_full(true)
  tab.type(price_slider, "20")
  tab.click("Apply")
  tab.click("Next day")
  expect date(tab) == "Tue, Mar 2"
  tab.set_storage_full(false)
  tab.click("Next day")
  shown = tab.texts(css("main"))
  tab.reload()
  expect tab.texts(css("main")) == shown
}

test "the page fits a phone" {
  set_time_limit(120s)
  tab = open_tab("/")
  tab.resize(360, 740)
  expect not tab.overflows_horizontally(css("html"))
}

test "random use doesn't break the page" {
  set_time_limit(180s)
  open_tab("/").run_random_steps(60)
}
