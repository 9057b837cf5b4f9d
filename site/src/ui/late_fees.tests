// What the page says of due days and late fees. Mar 12 is day 9, Mar 22 is 15, and Apr 12 is 30.
import test_tabs { css, role }
import ../office/diary { Diary, Note, QuarterDay }
import ../office/samples { apr_12 }
import ./playing { open_hold, open_quarter, price_slider }
import ./reading { figures, find_row, find_settled, sentences }

with test_tabs

const was_due = "It was due on Mar 12, and is overdue."

test "a hold's sheet gives its due day, and then its fees so far and the day of the next" {
  (today, told): (QuarterDay, Text) = each(
    (9, "It's due on Mar 12."),
    (10, "{was_due} Late fees come to $17.16 so far, and the next is on Mar 19."),
    (14, "{was_due} Late fees come to $17.16 so far, and the next is on Mar 19."),
    (15, "{was_due} Late fees come to $34.32 so far, and the next is on Mar 26."),
  )

  tab = open_quarter(Diary { today })
  open_hold(tab, 4113)
  expect tab.texts(sentences)[2] == told
}

// Settles INV-4113 by these presses, and reads its sheet both the next day and two weeks later.
fn expect_settled(today: QuarterDay, presses: [Text], paid: Str, fees: [Text], cell: Str) {
  tab = open_quarter(Diary { today })
  open_hold(tab, 4113)
  for label in presses { tab.click(label) }
  for label in ["Close", "Next day", "Next week", "Next week"] {
    tab.click(label)
    if label == "Close" { continue }
    expect find_settled(tab, 4113)[9] == cell
    expect tab.texts(css("thead th"))[9] == "Late fees"
    tab.click(css("tbody .link"))
    expect tab.texts(sentences)[0] == paid and tab.texts(sentences)[2..] == fees
    tab.click("Close")
  }
}

test "an invoice that's corrected on its due day pays no fee" {
  paid = "$3,417.60 was paid on Mar 12, once a clerk had the supplier correct it."
  expect_settled(9, ["Call first"], paid, [], "$0")
}

test "an invoice that's corrected late pays its fees on the corrected sum" {
  paid = "$3,451.76 was paid on Mar 22, once a clerk had the supplier correct it."
  fees = "It was settled for $3,417.60, plus $34.16 in late fees."
  expect_settled(15, ["Call first"], paid, [fees], "$34")
}

test "an invoice that's paid anyway late pays its fees on the sum billed" {
  paid = "$3,467.28 was paid on Mar 22, on your say-so."
  fees = "It was settled for $3,432.96, plus $34.32 in late fees."
  expect_settled(15, ["Pay anyway", "Pay in full"], paid, [fees], "$34")
}

test "an old copy has no due day, and is paid anyway with no fee" {
  tab = open_quarter(Diary { today: apr_12 })
  open_hold(tab, 4062)
  expect tab.texts(sentences)[2] == "A copy is never due."
  for label in ["Pay anyway", "Pay in full"] { tab.click(label) }
  expect tab.texts(sentences)
    == ["$7,645.44 was paid on Apr 12, on your say-so.", "There's no discount to earn on it."]
}

test "the figures give the late fees so far, and how many invoices are overdue" {
  (today, fees, overdue): (QuarterDay, Text, Text) = each(
    (9, "$0", "0 invoices are overdue"),
    (10, "$17", "1 invoice is overdue"),
    (30, "$1,535", "25 invoices are overdue"),
  )

  tab = open_quarter(Diary { today })
  expect tab.texts(css(".figures .late > *")) == ["Late fees", fees, overdue]
}

test "a fee from before the quarter is paid, but is neither its cost nor a gain once it shrinks" {
  // INV-4034 bills $6,799.80, and was due on Feb 25.
  tab = open_quarter(Diary { seed: 218 })
  expect tab.texts(css(".figures .late dd")) == ["$0", "1 invoice is overdue"]
  open_hold(tab, 4034)
  expect tab.has_text(css(".verdict"), "Late fees come to $33.99 so far")
  for label in ["Call first", "Close", "Next day"] { tab.click(label) }
  expect figures(tab)[4] == 0 and find_settled(tab, 4034)[9] != "$0"
}

test "a week whose corrections take off more than it adds shows its late fees below zero" {
  // All else is paid on May 24. That leaves INV-4113 six units short, so it's corrected to
  // $3,364.20, and each of its 11 fees shrinks by 34 cents.
  books = Diary { today: 60 }.replay().office.books
  notes = books.holds().map(place => {
    is_called = books.entry(place).invoice.number == 4113
    Note {
      day: 60,
      decision: if is_called { :set_urgent(place, true) } else { :pay_anyway(place) },
    }
  })

  tab = open_quarter(Diary { today: 65, notes })
  tab.click(role(:tab, "Week by week"))
  expect tab.texts(css("thead th"))[8] == "Late fees"
    and tab.texts(css("tbody tr > *")).last() == "−$4"
}

test "the list of calls gives each due day, and marks one that has passed" {
  (today, number, due): (QuarterDay, Int, Text) =
    each((9, 4113, "Mar 12"), (10, 4113, "Overdue Mar 12"), (30, 4062, "Never"))
  tab = open_quarter(Diary { today })
  expect find_row(tab, "Need a call", number)[8] == due and tab.texts(css("thead th"))[8] == "Due"
  expect tab.count(css("tbody .badge.danger")) == if today == 10 { 1 } else { 0 }
}

test "the preview says how many of the holds that would clear are overdue" {
  tab = open_quarter(Diary { today: apr_12 })
  tab.type(price_slider, "10")
  expect tab.texts(css(".preview p")) == ["Would clear 22 holds now, 6 of them overdue"]
  tab.click("Apply")
  expect tab.texts(css(".figures .late dd")) == ["$1,535", "19 invoices are overdue"]
}
