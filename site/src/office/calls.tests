import ../rules/ledger { Place }
import ../world/deals { Deal }
import ./office { Finding }
import ./samples { asked, idle, sample, seasoned }

fn findings(take all: List<Deal>, after_days: Int) -> List<Finding> {
  var office = seasoned(all)
  idle(edit office, after_days)
  make_todays(edit office)
  office.calls.map(call => asked(call).finding)
}

fn called(office: Office) -> List<Int> { office.calls.map(call => asked(call).place.order) }

test "an idle clerk still leaves a likely hold alone" { expect findings([sample(3)], 1).is_empty() }

test "a call finds out what was wrong" {
  expect findings([sample(none)], 5) == [:found_lost]
  expect findings([sample(7)], 5) == [:hurried]
  expect findings([Deal { ..sample(0), filed_on: none }], 5) == [:found_lost]
  expect findings([sample(2, price: 1100, delivered: 90)], 0) == [:corrected(20_000)]

  var twice = sample(0)
  twice.invoices.push(copy twice.invoices[0])
  expect findings([twice], 0) == [:canceled]
}

test "a call doesn't fetch a receipt for goods that haven't been delivered" {
  var deal = sample(0, delivered: 60)
  deal.deliveries.push(deals.Delivery { day: 5, units: [40], reported_on: 5 })
  expect findings([deal], 0) == [:corrected(40_000)]
}

test "a clerk makes only so many calls, about their own sites, with the largest discount first" {
  var office = seasoned([
    sample(0, price: 1100),
    sample(0, price: 1400),
    sample(0, price: 1200),
    sample(0, price: 1300),
  ])
  make_todays(edit office)
  expect called(office) == [1, 3]
  office.assign(:reno, :chloe, 0)
  make_todays(edit office)
  expect called(office) == [1, 3, 2]
  expect office.calls.map(call => call.clerk) == [:ben, :ben, :chloe]
}

test "a discount that can still be saved goes ahead of a larger one that's gone" {
  var office =
    seasoned([sample(0, price: 2000), Deal { ..sample(0, price: 1100), supplier: :dunmore }])
  idle(edit office, 9)
  make_todays(edit office)
  expect called(office) == [1, 0]
}

test "an urgent hold goes first, even if it's likely to clear alone" {
  var office = seasoned([sample(0, price: 1100), sample(2)])
  office.urgent.push(Place { order: 1, entry: 0 })
  make_todays(edit office)
  expect called(office) == [1, 0] and office.urgent.is_empty()
}

test "once their discounts are gone, the hold that lost its own first is called first" {
  var office =
    seasoned([Deal { ..sample(0, price: 2000), supplier: :dunmore }, sample(0, price: 1100)])
  idle(edit office, 11)
  make_todays(edit office)
  expect called(office) == [1, 0]
}

test "a smaller discount that's about to be lost goes ahead of a larger one that can wait" {
  var office =
    seasoned([Deal { ..sample(0, price: 2000), supplier: :eastgate }, sample(0, price: 1100)])
  idle(edit office, 8)
  make_todays(edit office)
  expect called(office) == [1, 0]
}

test "a call fetches the receipts before it has a price corrected" {
  var office = seasoned([sample(7, price: 1100)])
  make_todays(edit office)
  expect office.books.orders[0].entries[0].settlement?.amount() == 100_000
}

test "a hold whose order has been fetched can get its next call the same day" {
  var office = seasoned([Deal { ..sample(0, site: :tacoma, price: 1100), filed_on: none }])
  idle(edit office, 5)
  make_todays(edit office)
  expect office.calls.map(call => (call.clerk, asked(call).finding))
    == [(:ben, :found_lost), (:chloe, :corrected(10_000))]
}

test "an urgent hold keeps its turn until it has had its own call" {
  var deal = sample(0, site: :tacoma, price: 1100)
  deal.invoices.push(copy deal.invoices[0])
  var office = seasoned([deal])
  office.urgent = [Place { order: 0, entry: 1 }, Place { order: 0, entry: 0 }]
  make_todays(edit office)
  expect office.urgent == [Place { order: 0, entry: 0 }]
}
