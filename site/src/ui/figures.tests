import test_tabs { open_tab }
import ../office/diary { Diary }
import ./reading { numbers }

test "the sums on hold and at stake are those of the held invoices" with test_tabs {
  seen = Diary { today: 5 }.replay().office
  var to_call = 0, to_wait = 0, at_stake = 0
  for hold in holds.all(seen) {
    invoice = seen.books.entry(hold.place).invoice
    supplier = seen.deals[hold.place.order].supplier
    cents = invoice.lines.sum(line => line.units * line.price)
    if hold.needs_call { to_call += cents } else { to_wait += cents }
    if hold.cause != :copy and invoice.arrived_on + supplier.days >= 5 {
      at_stake += cents * supplier.discount / 100
    }
  }

  tab = open_tab("/")
  tab.click("Next week")

  // The opening tolerances let no undelivered unit through.
  expected = [to_call, to_wait, at_stake, 0].map(cents => (cents + 50) / 100)
  expect numbers(tab, ".figure + dd")[..4] == expected
}
