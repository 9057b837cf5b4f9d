import ./papers { Invoice, Receipt, Ruling }
import ./tolerances { Cents, Line, Units }

const exact = Tolerances { price: 0, quantity: 0 }

fn bolts() -> Order {
  var order = Order([Line { units: 100, price: 1000 }])
  order.put_on_file(exact, 0)
  order
}

fn invoice(day: Day, units: Units, price: Cents = 1000) -> Invoice {
  Invoice { number: 1, arrived_on: day, delivered_on: day, lines: [Line { units, price }] }
}

fn receipt(day: Day, units: Units) -> Receipt {
  Receipt { delivered_on: day, reported_on: day + 1, units: [units] }
}

test "an invoice waits for its own delivery's receipt, and is short if that's too small" {
  var order = bolts()
  order.receive(receipt(1, 10), exact)
  order.bill(invoice(4, 60), exact)
  expect cause_of(order, 0, exact) == :no_receipt and unreported_delivery(order, 0) == 4
  order.receive(receipt(4, 45), exact)
  expect cause_of(order, 0, exact) == :short
}

test "faults that no receipt could mend are named before the receipt comes" {
  var order = bolts()
  order.bill(invoice(1, 50, price: 1001), exact)
  order.bill(invoice(2, 101), exact)
  order.bill(invoice(1, 50), exact)
  expect [0, 1, 2].map(at => cause_of(order, at, exact)) == [:price, :beyond_order, :copy]
}

test "a price can't be faulted before the order is on file" {
  var order = Order([Line { units: 100, price: 1000 }])
  order.bill(invoice(1, 50, price: 2000), exact)
  expect cause_of(order, 0, exact) == :no_order
}

test "an invoice whose units went to one that was paid early waits for that one's receipt" {
  var order = bolts()
  order.bill(invoice(1, 50), exact)
  order.rule(0, :pay_as_billed, 1)
  order.bill(invoice(3, 50), exact)
  order.receive(receipt(3, 50), exact)
  expect cause_of(order, 1, exact) == :no_receipt and unreported_delivery(order, 1) == 1
}

test "of several missing receipts, the earliest delivery's is the one that's waited for" {
  var order = bolts()
  for at, day in [3, 1, 2] {
    order.bill(invoice(day, 20), exact)
    order.rule(at, :pay_as_billed, 4)
  }

  order.bill(invoice(4, 20), exact)
  expect unreported_delivery(order, 3) == 1
}

test "an invoice that took no units keeps no other waiting for its receipt" {
  ruling: Ruling? = each(none, some(:cancel), some(:pay_what_matches))
  var order = bolts()
  order.bill(invoice(1, 50), exact)
  if ruling is some(chosen) { order.rule(0, chosen, 1) }
  order.bill(invoice(3, 50), exact)
  expect unreported_delivery(order, 1) == 3
  order.receive(receipt(3, 45), exact)
  expect cause_of(order, 1, exact) == :short
}

test "an invoice for free goods takes units too, so another can wait for its receipt" {
  var order = bolts()
  order.receive(receipt(3, 50), exact)
  order.bill(invoice(1, 50, price: 0), exact)
  order.bill(invoice(3, 50), exact)
  expect cause_of(order, 1, exact) == :no_receipt and unreported_delivery(order, 1) == 1
}

test "a copy that's paid anyway keeps no other invoice waiting for its receipt" {
  var order = bolts()
  order.bill(invoice(1, 50, price: 1100), exact)
  order.bill(invoice(1, 50), exact)
  order.rule(1, :pay_as_billed, 2)
  order.bill(invoice(3, 50), exact)
  expect unreported_delivery(order, 2) == 3
}

test "a shortfall that has been paid for is named before the next receipt, unless it's tolerated" {
  (quantity, cause) = each((0, Cause.short), (99, Cause.short), (100, Cause.no_receipt))
  var order = bolts()
  order.receive(receipt(1, 45), exact)
  order.bill(invoice(1, 50), exact)
  order.rule(0, :pay_as_billed, 2)
  order.bill(invoice(3, 50), exact)
  expect cause_of(order, 1, Tolerances { price: 0, quantity }) == cause
}

test "the hold ahead is the earliest, and is never a copy or an invoice that's settled" {
  var order = bolts()
  for day in [1, 1, 2, 3, 4] { order.bill(invoice(day, 20), exact) }
  expect held_ahead(order, 0) is none and held_ahead(order, 4) == 0
  order.rule(0, :pay_as_billed, 5)
  expect held_ahead(order, 2) is none and held_ahead(order, 4) == 2
}
