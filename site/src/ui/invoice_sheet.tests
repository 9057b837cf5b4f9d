import test_tabs { css, open_tab }
import ../office/diary { Diary, Note }
import ../office/samples { apr_12 }
import ../rules/tolerances { Tolerances }
import ../rules/triage { Cause }
import ../world/calendar
import ./playing { open_hold, open_quarter }
import ./reading { figures, find_settled }

with test_tabs

// The hold with this cause and the largest discount on the first morning, which always has a mark.
fn example(cause: Cause) -> Hold {
  held = holds.all(Diary {}.replay().office).filter(hold => hold.cause == cause)
  held.max_by(hold => hold.offer.left_on(0)) else panic("no hold has that cause")
}

test "paying anyway asks first, and overpays by what was billed above the order" {
  hold = example(:price)
  order = Diary {}.replay().office.books.orders[hold.place.order]
  var fair = 0
  for item, line in order.entries[hold.place.entry].invoice.lines {
    fair += line.units * order.lines[item].price
  }

  tab = open_tab("/")
  before = figures(tab)
  tab.click("Hold {hold.number}")
  tab.click("Pay anyway")
  tab.click("Cancel")
  expect tab.texts(css(".verdict strong")) == ["Needs a call"]
  tab.click("Pay anyway")
  tab.click("Pay in full")
  expect tab.texts(css(".verdict strong")) == ["Paid anyway"] and not tab.is_visible("Pay anyway")
  tab.click("Close")
  expect figures(tab) == [before[0] - 1, before[1], 0, (hold.amount - fair + 50) / 100, 0]
}

test "paying anyway and Call first are both still there after a reload" {
  (paid, urgent) = (example(:price), example(:no_order))
  tab = open_tab("/")
  for label in ["Hold {paid.number}", "Pay anyway", "Pay in full", "Close"] { tab.click(label) }
  for label in ["Hold {urgent.number}", "Call first", "Close"] { tab.click(label) }
  shown = tab.texts(css("main"))
  tab.reload()
  expect tab.texts(css("main")) == shown
  tab.click("Hold {urgent.number}")
  expect tab.attribute("Call first", "aria-pressed") == "true"
}

test "Call first gets a waiting hold its call, unless it's pressed again" {
  hold = example(:no_order)
  presses = each(1, 2)
  expect not hold.needs_call
  tab = open_tab("/")
  tab.click("Hold {hold.number}")
  for _ in 0..presses { tab.click("Call first") }
  tab.click("Close")
  tab.click("Next day")
  expect tab.has_text(css(".calls"), "INV-{hold.number}") == (presses == 1)
}

test "a copy that's called about first is canceled, and its sheet says so" {
  tab = open_quarter(Diary { today: apr_12 })
  open_hold(tab, 4265)
  expect tab.texts(css(".verdict p"))[0] == "An earlier invoice bills for the same delivery."
  tab.click("Call first")
  expect tab.is_visible("Amara will put it ahead of other calls.")
  for label in ["Close", "Next day"] { tab.click(label) }
  expect tab.texts(css(".amara .calls li"))
    == ["INV-4265 duplicate canceled", "INV-4579 corrected by $36"]
  tab.click(css(".calls .link", text: "INV-4265"))
  expect tab.texts(css(".verdict p"))[0] == "A clerk had the supplier cancel it on Apr 12."
}

test "a saved quarter's loose tolerances leave a copy on hold, until it's paid anyway" {
  loosen = Note { day: 11, decision: :tolerate(Tolerances { price: 50, quantity: 50 }) }
  tab = open_quarter(Diary { seed: 6, today: 11, notes: [loosen] })
  expect tab.texts(css(".reading strong")) == ["5.0%", "5.0%", "50%"]
  expect tab.attribute("Hold 4378", "data-tip") == "INV-4378 · $7,308 · Billed twice"
  tab.click("Hold 4378")
  expect tab.texts(css(".verdict strong")) == ["Needs a call"]
  tab.click("Pay anyway")
  tab.click("Pay in full")
  expect tab.texts(css(".verdict strong")) == ["Paid anyway"]
  expect tab.texts(css(".verdict p"))[0] == "$7,308.00 was paid on Mar 16, on your say-so."
}

test "a hold's sheet says why it needs a call" {
  (number, told): (Int, Text) = each(
    (
      4223,
      "After 38 days, Laredo hasn't reported the Feb 17 delivery. None of its recent reports came this late unprompted.",
    ),
    (4290, "Savannah has reported a short delivery on this order, so too few units are left."),
  )

  tab = open_quarter(Diary { today: apr_12 })
  open_hold(tab, number)
  expect tab.texts(css(".verdict p"))[0] == told
}

test "a hold that waits for another delivery's receipt says which" {
  seen = Diary {}.replay().office
  hold = holds.all(seen).first_where(hold => {
    delivered_on = seen.books.entry(hold.place).invoice.delivered_on
    hold.cause == :no_receipt and seen.books.orders[hold.place.order].has_receipt(delivered_on)
  }) else panic("every hold waits for its own receipt")

  papers = seen.books.orders[hold.place.order]
  missing_on = papers.entries[0].invoice.delivered_on
  expect not papers.has_receipt(missing_on)

  tab = open_tab("/")
  tab.click("Hold {hold.number}")
  expect tab.has_text(css(".verdict"), "hasn't reported the {calendar.date(missing_on)} delivery.")
}

test "the question names the invoice that a yes then pays" {
  number = each(4167, 4221, 4354)
  tab = open_tab("/")
  for label in ["Hold {number}", "Pay anyway"] { tab.click(label) }
  expect tab.texts(css("dialog h2")).last() == "Pay INV-{number} as billed?"
  for label in ["Pay in full", "Close"] { tab.click(label) }
  expect find_settled(tab, number)[2] == "Paid anyway"
}
