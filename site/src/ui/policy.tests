import test_tabs { css, open_tab, role }
import ../office/diary { Diary }
import ../office/samples { apr_12 }
import ./playing { open_quarter, patience_slider, price_slider, units_slider }
import ./reading { figures, numbers }

with test_tabs

test "applying tolerances does what the preview said, and lasts over a reload" {
  tab = open_tab("/")
  before = figures(tab)
  tab.type(price_slider, "20")
  count = numbers(tab, ".preview strong")[0]
  overpriced = numbers(tab, ".preview b")[1]
  expect count > 0 and overpriced > 0 and figures(tab) == before

  tab.click("Apply")
  after = figures(tab)
  expect after[0] + after[1] == before[0] + before[1] - count and after[3] == overpriced
  expect tab.is_visible("Tolerances changed. {count} holds cleared.")
  tab.reload()
  expect figures(tab) == after and tab.texts(css(".reading strong")) == ["2.0%", "0.0%", "50%"]
}

test "a draft isn't in force while days pass, and can be discarded" {
  tab = open_tab("/")
  untouched = open_tab("/", browser: "other")
  tab.type(price_slider, "50")
  tab.type(units_slider, "50")
  tab.click("Next week")
  untouched.click("Next week")
  expect figures(tab) == figures(untouched) and tab.value(price_slider) == "50"
  tab.click("Discard")
  expect tab.value(price_slider) == "3" and not tab.is_visible("Apply")
}

test "2.0% on price on Apr 12 clears the holds that its preview counts" {
  tab = open_quarter(Diary { today: apr_12 })
  tab.type(price_slider, "20")
  expect tab.texts(css(".preview p")) == ["Would clear 25 holds now, 7 of them overdue"]
  expect numbers(tab, ".preview b")[..2] == [2216, 990]
  tab.click("Apply")
  expect figures(tab)[..2] == [57, 52] and figures(tab)[3] == 1173
}

test "a draft's preview follows the days, and Apply pays what it says by then" {
  tab = open_quarter(Diary { today: apr_12 })
  tab.type(price_slider, "50")
  for _ in 0..2 { tab.click("Next day") }
  expect numbers(tab, ".preview strong") == [31] and numbers(tab, ".preview b")[1] == 1404
  tab.click("Apply")
  expect figures(tab)[3] == 1591
  expect tab.texts(css(".comparison")) == ["$1,404 more than if you'd changed nothing."]
}

test "with no patience every hold needs a call, and that can be taken back" {
  tab = open_tab("/")
  before = figures(tab)
  tab.type(patience_slider, "100")
  expect figures(tab)[..2] == [before[0] + before[1], 0]
  tab.type(patience_slider, "50")
  expect figures(tab) == before
}

test "each of the preview's sums is beside its own words" {
  released = preview.of_tolerances(Diary {}.replay().office, Tolerances { price: 20, quantity: 30 })
  tab = open_tab("/")
  tab.type(price_slider, "20")
  tab.type(units_slider, "30")
  expect tab.texts(css(".preview li")) == [
    "Discounts earned {dollars(released.discounts)}",
    "Paid above order prices {dollars(released.overpriced)}",
    "Paid with no receipt {dollars(released.unsupported)}",
  ]
}

test "a patience of 100% adds every likely hold to the clerks' work" {
  tab = open_quarter(Diary { today: apr_12 })
  expect numbers(tab, ".desk .badge") == [46, 2, 9]
  tab.type(patience_slider, "100")
  expect numbers(tab, ".desk .badge") == [55, 7, 12]
  tab.click(role(:tab, "Likely to clear alone"))
  expect tab.has_text(role(:tabpanel), "There are no such holds today.")
}
