// No day passes while she's reading, answering a question or weighing a change.
import test_tabs { BrowserTab, css, wait }
import ../office/diary { Diary }
import ./reading { figures, numbers, open_quarter }

with test_tabs

const apr_12 = 30
const price = "Price above the order"

fn date(tab: BrowserTab) -> Text { tab.texts(css(".today strong"))[0] }

test "moving a tolerance pauses the clock, so Apply pays what the preview said" {
  set_time_limit(120s)
  tab = open_quarter(Diary { today: apr_12 })
  tab.click("Run")
  tab.type(price, "50")
  wait(10s)
  expect date(tab) == "Mon, Apr 12" and tab.is_visible("Run")
  expect numbers(tab, ".preview strong") == [28] and numbers(tab, ".preview b")[1] == 1321

  tab.click("Apply")
  expect tab.is_visible("Tolerances changed. 28 holds cleared.") and figures(tab)[3] == 1504
  wait(2s)
  expect date(tab) == "Mon, Apr 12"
}

test "the clock can be run again with a draft, until a slider next moves" {
  set_time_limit(120s)
  tab = open_quarter(Diary { today: apr_12 })
  tab.click("Run")
  tab.type(price, "50")
  tab.click("Run")
  wait(3.1s)
  expect date(tab) == "Wed, Apr 14" and tab.value(price) == "50" and tab.is_visible("Apply")

  tab.press_in(price, "left")
  wait(10s)
  expect date(tab) == "Wed, Apr 14" and tab.value(price) == "49"
}

test "the clock waits at the question of starting over, and goes on after a no" {
  set_time_limit(120s)
  tab = open_quarter(Diary { today: apr_12 })
  for label in ["Run", "Start over", "With the same invoices"] { tab.click(label) }
  wait(10s)
  expect date(tab) == "Mon, Apr 12" and figures(tab)[2] == 2056
  tab.click("Cancel")
  wait(2s)
  expect date(tab) == "Tue, Apr 13"
}
