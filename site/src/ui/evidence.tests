import test_tabs { css, open_tab }
import ../office/diary { Diary }
import ../office/holds
import ../office/samples { idle, sample, seasoned }
import ./playing { open_quarter }
import ./reading { numbers }

test "the trail lists papers as they came" {
  var office = seasoned([sample(3)])
  idle(edit office, 3)
  expect trail(office.books.orders[0]).map(step => "{step.0}: {step.1}") == [
    "0: Order put on file",
    "0: INV-1 arrived for the Mar 1 delivery",
    "3: Receipt for 100 units delivered Mar 1",
    "3: INV-1 matched",
  ]
}

test "units that paid an earlier invoice aren't shown as matching a later one" with test_tabs {
  seen = Diary {}.replay().office
  later = holds.all(seen).first_where(hold => {
    papers = seen.books.orders[hold.place.order]
    hold.cause == :no_receipt and papers.receipts.size == 1 and not papers.entries[0].is_held()
  }) else panic("no second delivery is waiting")

  papers = seen.books.orders[later.place.order]
  first = papers.receipts[0].units[0]
  billed = papers.entries[later.place.entry].invoice.lines[0].units

  tab = open_tab("/")
  tab.click("Hold {later.number}")
  expect numbers(tab, ".measure b")[..3] == [papers.lines[0].units, first, billed]
  expect tab.texts(css(".support.fault"))[0]
    == "0 of {billed} have a received unit to match. Other invoices have paid for {first} (hatched)."
  expect tab.count(css(".line")) == papers.lines.size and tab.count(css(".price.fault")) == 0
}

test "a copy isn't shown as matching the units that the real invoice is waiting for"
    with test_tabs {
  (number, supported) = each((4378, 0), (4375, 420))
  tab = open_quarter(Diary { seed: 6, today: 11 })
  tab.click("Hold {number}")
  expect tab.texts(css(".support")) == [
    "{supported} of 420 have a received unit to match. Other invoices have paid for 840 (hatched).",
  ]
}
