// The "Accept prices" button, its question, and what the page shows afterward.
import test_tabs { BrowserTab, css, role, wait }
import ../office/diary { Diary, Note }
import ../office/samples { apr_12 }
import ../world/cast { Supplier }
import ./playing { open_quarter, open_suppliers, price_slider, units_slider }
import ./reading { figures, find_row, find_settled, saved_notes }

with test_tabs

const yes = "Accept and pay"

fn button(supplier: Supplier) -> Text { "Accept prices from {supplier.label}" }

fn question(tab: BrowserTab) -> List<Text> { tab.texts(css("dialog h2, dialog p")) }

fn offered(tab: BrowserTab) -> List<Supplier> {
  tab.click(role(:tab, "Suppliers"))
  Supplier.all.filter(supplier => tab.is_enabled(button(supplier)))
}

test "each supplier has a button, and the totals have none" {
  tab = open_suppliers(apr_12)
  expect tab.texts(css("tbody button")) == List.filled(6, Text("Accept prices"))
  expect tab.count(css(".totals button")) == 0
  expect tab.is_disabled(button(:alder)) and tab.is_enabled(button(:dunmore))
}

test "the question gives the supplier and the sums, and a no changes nothing" {
  tab = open_suppliers(apr_12)
  before = tab.texts(css("main"))
  tab.click(button(:dunmore))
  expect question(tab) == [
    "Accept Dunmore Chemical's prices?",
    "This settles 7 invoices for the $33,872.34 billed, of which $252.54 is above order prices. "
      + "It earns $59.89 of discounts, and any late fees are added.",
  ]

  expect saved_notes(tab).is_empty()
  if each(true, false) { tab.click("Cancel") } else { tab.press("escape") }
  expect tab.texts(css("main")) == before and saved_notes(tab).is_empty()
}

test "a yes pays those invoices, and a reload shows the same" {
  set_time_limit(120s)
  tab = open_suppliers(apr_12)
  before = figures(tab)
  expect (before[0], before[3], before[4]) == (103, 183, 1535)
  expect tab.is_visible("25 invoices are overdue")
  for label in [button(:dunmore), yes] { tab.click(label) }
  if each(false, true) { tab.reload() }

  expect figures(tab) == [96, before[1], before[2], 436, 1535]
  expect tab.is_visible("22 invoices are overdue") and not offered(tab).has(:dunmore)
  expect tab.texts(css(".reading strong")) == ["0.3%", "0.0%", "50%"]
  expect saved_notes(tab) == [Note { day: apr_12, decision: :accept_prices(:dunmore) }]

  tab.click(role(:tab, "Settled"))
  tab.type(css("input[type=search]"), "Price accepted")
  wait(1s)
  expect tab.texts(css("tbody .link"))
    == [4259, 4264, 4453, 4550, 4573, 4596, 4689].map(number => "INV-{number}")
  expect find_row(tab, "Need a call", 4265)[3] == "Billed twice"
}

test "an accepted invoice's row and sheet have its outcome, discount and late fees" {
  tab = open_suppliers(apr_12)
  for label in [button(:dunmore), yes] { tab.click(label) }
  (number, paid, told) = each(
    (4550, "$5,838", "$5,837.76 was paid on Apr 12, when you accepted the supplier's prices."),
    (4689, "$5,930", "It was settled for $5,989.92, less the $59.89 discount that was earned."),
    (4259, "$4,413", "It was settled for $4,347.84, plus $65.19 in late fees."),
  )

  cells = find_settled(tab, number)
  expect cells[2..4] == ["Price accepted", "Apr 12"] and cells[5] == paid
  tab.click(css("tbody .link"))
  expect tab.texts(css(".verdict strong")) == ["Price accepted"]
  expect tab.texts(css(".verdict p")).has(told)
  expect tab.texts(css(".trail li")).has("Apr 12 INV-{number} price accepted")
}

test "the question and the buttons go by the tolerances in force" {
  tab = open_suppliers(apr_12)
  tab.click(button(:eastgate))
  expect question(tab)[1].starts_with("This settles 1 invoice for the ")
  tab.click("Cancel")

  tab.type(units_slider, "20")
  for label in ["Apply", button(:dunmore)] { tab.click(label) }
  expect question(tab)[1].starts_with("This settles 8 invoices for the $39,087.54 billed")
}

test "accepting every supplier's prices overpays as 2.0% on price does, but leaves more to call" {
  set_time_limit(120s)
  tab = open_suppliers(apr_12)
  suppliers: List<Supplier> = [:brightline, :corvus, :dunmore, :eastgate, :ferris]
  for at, count in [3, 7, 7, 1, 7] {
    tab.click(button(suppliers[at]))
    expect question(tab)[1].starts_with("This settles {count} invoice")
    tab.click(yes)
  }

  expect figures(tab)[..2] == [78, 31] and figures(tab)[3] == 1173
}

test "with 2.0% on price, there's nothing to accept" {
  tab = open_suppliers(apr_12)
  tab.type(price_slider, "20")
  tab.click("Apply")
  expect offered(tab).is_empty()
}

test "the quarter costs less for it, and no price can be accepted once it's over" {
  set_time_limit(120s)
  accept = Note { day: apr_12, decision: :accept_prices(:dunmore) }
  tab = open_quarter(Diary { today: 64, notes: [accept] })
  expect not offered(tab).is_empty()
  tab.click("Next day")
  expect tab.texts(css(".result h2, .result p")) == [
    "The quarter cost $20,800",
    "$890 less than if you'd changed nothing. You leave 229 invoices on hold, 94 of them overdue.",
  ]

  expect offered(tab).is_empty()
}
