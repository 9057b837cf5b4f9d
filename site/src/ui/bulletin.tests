import test_tabs { css, open_tab }
import ../office/diary { Diary }
import ./playing { open_quarter }
import ./reading { figures }

with test_tabs

test "news comes in its own week and no sooner" {
  tab = open_tab("/")
  tab.click("Next week")
  expect tab.has_text(css(".bulletin"), "5 calls a day")
  tab.click("Next week")
  expect tab.has_text(css(".bulletin.fresh"), "Week 3: Reno's receiving clerk has left")
}

test "a quarter with no changes ends with the costs and holds that it always has" {
  (seed, cost, sums, held, overdue) = each(
    (2, "$21,690", [10_207, 300, 11_183], 236, 101),
    (6, "$24,225", [11_547, 370, 12_309], 240, 115),
  )
  tab = open_quarter(Diary { seed: u32(seed), today: 65 })
  expect tab.texts(css(".result h2")) == ["The quarter cost {cost}"]
  expect figures(tab)[2..] == sums
  expect tab.has_text(
    css(".result p"),
    "You leave {held} invoices on hold, {overdue} of them overdue.",
  )
}
