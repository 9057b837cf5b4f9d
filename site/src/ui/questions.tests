// The yes-or-no questions: starting over, and what comes of a yes if another tab has acted first.
import test_tabs { css, open_tab }
import ../office/diary { Diary, Note }
import ../office/samples { apr_12 }
import ./playing {
  Thought, begin, open_hold, open_quarter, patience_slider, save_from_elsewhere, units_slider,
}
import ./reading { figures, is_told_nothing_was_done, saved_notes, saved_quarter }

with test_tabs

test "starting over asks first, and new invoices last over a reload" {
  tab = open_tab("/")
  opening = tab.texts(css(".figures"))
  tab.click("Next week")
  for answer in ["Cancel", "Go back"] {
    expect tab.is_visible("Week 2 of 13")
    begin(tab, :new_invoices)
    tab.click(answer)
  }

  fresh = tab.texts(css(".figures"))
  expect fresh != opening and tab.is_visible("Week 1 of 13")
  tab.reload()
  expect tab.texts(css(".figures")) == fresh
}

test "a finished quarter isn't erased by one press" {
  tab = open_quarter(Diary { today: 65 })
  tab.click(each("Try it again", "New quarter"))
  tab.press("escape")
  expect tab.texts(css(".result h2")) == ["The quarter cost $21,690"]
}

test "each way of starting over says where it goes back to, and what will be lost" {
  presses: List<Text> = each(
    ["Try it again"],
    ["New quarter"],
    ["Start over", "With the same invoices"],
    ["Start over", "With new invoices"],
  )
  tab = open_quarter(Diary { today: 65 })
  for label in presses { tab.click(label) }
  expect tab.texts(css("dialog"))
    == ["Go back to week 1? Your decisions and results so far will be lost. Cancel Go back"]
  tab.click("Go back")
  expect tab.is_visible("Week 1 of 13")
}

test "a yes that another tab has overtaken pays nothing and says so, and can be given again" {
  set_time_limit(120s)
  tab = open_quarter(Diary { today: apr_12 })
  other = open_tab("/")
  open_hold(tab, 4579)
  tab.click("Pay anyway")
  is_next_day = each(false, true)
  if is_next_day { other.click("Next day") } else { other.type(patience_slider, "55") }

  (shown, notes) = (figures(other), saved_notes(other))
  tab.click("Pay in full")
  expect figures(tab) == shown and saved_notes(tab) == notes
  expect is_told_nothing_was_done(tab)
  if is_next_day { return }

  open_hold(tab, 4579)
  for label in ["Pay anyway", "Pay in full"] { tab.click(label) }
  expect tab.texts(css(".verdict p"))[0] == "$5,201.69 was paid on Apr 12, on your say-so."
}

// INV-4211 of the second quarter is filed in the same place as INV-4229 of the first.
test "a payment isn't made in another quarter, whose start this tab has missed" {
  tab = open_tab("/")
  begin(tab, :pay_anyway)
  save_from_elsewhere(tab, Diary { seed: 6 }, is_heard: false)
  tab.click("Pay in full")
  tab.reload()
  tab.click("Hold 4211")
  expect tab.is_visible("Pay anyway")
}

test "a yes pays nothing if another tab changed the quarter while the question was up" {
  set_time_limit(120s)
  tab = open_quarter(Diary { today: apr_12 })
  other = open_tab("/")
  begin(tab, :accept_prices)
  if each(true, false) {
    other.click("Next day")
  } else {
    other.type(units_slider, "20")
    other.click("Apply")
  }

  (shown, notes) = (figures(other), saved_notes(other))
  tab.click("Accept and pay")
  expect figures(tab) == shown and saved_notes(tab) == notes
  expect is_told_nothing_was_done(tab)
}

test "a change that another tab takes back overtakes Pay anyway, but not Accept prices" {
  (thought, yes, is_done) = each(
    (Thought.pay_anyway, "Pay in full", false),
    (Thought.accept_prices, "Accept and pay", true),
  )
  (tab, other) = (open_tab("/"), open_tab("/"))
  begin(tab, thought)
  for percent in ["55", "50"] { other.type(patience_slider, percent) }
  tab.click(yes)
  expect saved_notes(tab).size == if is_done { 3 } else { 2 }
  expect is_told_nothing_was_done(tab) != is_done
}

test "whatever another tab does during a question, a yes is either carried out or answered" {
  set_time_limit(300s)
  (presses, yes) = each<(List<Text>, Text)>(
    (["Hold 4229", "Pay anyway"], "Pay in full"),
    (["Suppliers", "Accept prices from Dunmore Chemical"], "Accept and pay"),
    (["Start over", "With new invoices"], "Go back"),
  )
  newer = each(
    Diary {},
    Diary { today: 3 },
    Diary { notes: [Note { day: 0, decision: :call_below(20) }] },
    Diary { seed: 6 },
  )

  tab = open_quarter(Diary {})
  for label in presses { tab.press_in(label, "enter") }
  save_from_elsewhere(tab, newer, is_heard: each(true, false))
  tab.click(yes)
  is_done = saved_quarter(tab) != newer
  is_told = is_told_nothing_was_done(tab)
  expect is_done != is_told
  expect is_done == (newer == Diary {} or yes == "Go back")
}
