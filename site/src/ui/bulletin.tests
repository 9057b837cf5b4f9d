import test_tabs { css, open_tab, wait }
import ../office/diary { Diary }
import ./playing { leave, open_quarter, price_slider }
import ./reading { figures, numbers }

with test_tabs

test "news comes in its own week and no sooner" {
  tab = open_tab("/")
  tab.click("Next week")
  expect tab.has_text(css(".bulletin"), "5 calls a day")
  tab.click("Next week")
  expect tab.has_text(css(".bulletin.fresh"), "Week 3: Reno's receiving clerk has left")
}

test "the clock stops at the end, and the same quarter can be tried again" {
  opening = figures(open_tab("/", browser: "other"))
  tab = open_quarter(Diary { today: 63 })
  tab.click("Run")
  wait(1m)
  expect tab.is_disabled("Run") and tab.is_disabled("Next day")
  expect tab.is_disabled(price_slider)

  // Each of the four figures is rounded to a dollar by itself.
  expect (numbers(tab, ".result h2")[0] - figures(tab)[2..].sum()).abs() <= 1
  tab.click("Try it again")
  tab.click("Go back")
  expect figures(tab) == opening and tab.is_enabled("Run")
}

test "a finished quarter isn't erased by one press" {
  tab = open_quarter(Diary { today: 65 })
  tab.click(each("Try it again", "New quarter"))
  tab.press("escape")
  expect tab.texts(css(".result h2")) == ["The quarter cost $21,690"]
}

test "starting over asks first, and new invoices last over a reload" {
  tab = open_tab("/")
  opening = tab.texts(css(".figures"))
  tab.click("Next week")
  for answer in ["Cancel", "Go back"] {
    expect tab.is_visible("Week 2 of 13")
    tab.click("Start over")
    tab.click("With new invoices")
    tab.click(answer)
  }

  fresh = tab.texts(css(".figures"))
  expect fresh != opening and tab.is_visible("Week 1 of 13")
  tab.reload()
  expect tab.texts(css(".figures")) == fresh
}

test "a quarter with no changes ends with the costs and holds that it always has" {
  (seed, cost, sums, held, overdue) = each(
    (2, "$21,690", [10_207, 300, 11_183], 236, 101),
    (6, "$24,225", [11_547, 370, 12_309], 240, 115),
  )
  tab = open_quarter(Diary { seed: u32(seed), today: 65 })
  expect tab.texts(css(".result h2")) == ["The quarter cost {cost}"]
  expect figures(tab)[2..] == sums
  expect tab.has_text(
    css(".result p"),
    "You leave {held} invoices on hold, {overdue} of them overdue.",
  )
}

test "each way of starting over says where it goes back to, and what will be lost" {
  presses: List<Text> = each(
    ["Try it again"],
    ["New quarter"],
    ["Start over", "With the same invoices"],
    ["Start over", "With new invoices"],
  )
  tab = open_quarter(Diary { today: 65 })
  for label in presses { tab.click(label) }
  expect tab.texts(css("dialog"))
    == ["Go back to week 1? Your decisions and results so far will be lost. Cancel Go back"]
  tab.click("Go back")
  expect tab.is_visible("Week 1 of 13")
}
