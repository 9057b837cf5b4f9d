const exact = Tolerances { price: 0, quantity: 0 }
const loose = Tolerances { price: 20, quantity: 50 }

// The order is for 100 bolts at $10 and 40 nuts at $5.
fn unfiled_hardware() -> Order {
  Order([Line { units: 100, price: 1000 }, Line { units: 40, price: 500 }])
}

fn hardware() -> Order {
  var order = unfiled_hardware()
  order.put_on_file(exact, 0)
  order
}

fn invoice(bolts: Units, nuts: Units, nut_price: Units = 500, delivered_on: Day = 0) -> Invoice {
  lines: List<Line> = [Line { units: bolts, price: 1000 }, Line { units: nuts, price: nut_price }]
  Invoice { number: 1, arrived_on: 1, delivered_on, lines }
}

fn receipt(bolts: Units, nuts: Units, delivered_on: Day = 0) -> Receipt {
  Receipt { delivered_on, reported_on: 3, units: [bolts, nuts] }
}

fn held(order: Order) -> List<Bool> { order.entries.map(entry => entry.is_held()) }

test "an invoice waits until partial deliveries cover every line" {
  var order = hardware()
  order.bill(invoice(100, 40), exact)
  order.receive(receipt(100, 15), exact)
  expect held(order) == [true]
  order.receive(receipt(0, 25, delivered_on: 1), exact)
  expect order.entries[0].settlement?.day == 3
  expect order.entries[0].settlement?.amount() == 120_000
}

test "two invoices can't share a receipt, and the older gets it" {
  var order = hardware()
  order.bill(invoice(50, 20), loose)
  order.bill(invoice(50, 20, delivered_on: 1), loose)
  order.receive(receipt(50, 20), loose)
  expect held(order) == [false, true]
}

test "one dear line holds its whole invoice, but not the next" {
  var order = hardware()
  order.bill(invoice(50, 20, nut_price: 511), loose)
  order.bill(invoice(50, 20, nut_price: 510, delivered_on: 1), loose)
  order.receive(receipt(100, 40), loose)
  expect held(order) == [true, false]
}

test "units beyond the order aren't matched, even if they were received" {
  var order = hardware()
  order.receive(receipt(120, 40), exact)
  order.bill(invoice(120, 40), exact)
  expect held(order) == [true]
}

test "a late receipt goes to the invoice that was paid ahead of it" {
  var order = hardware()
  order.bill(invoice(50, 20), exact)
  order.rule(0, :pay_as_billed, 2)
  order.bill(invoice(50, 20, delivered_on: 1), exact)
  order.receive(receipt(50, 20), exact)
  expect held(order) == [false, true]
}

test "a corrected invoice pays for what came, at the order's price, and only once" {
  var order = hardware()
  order.receive(receipt(90, 40), exact)
  order.bill(invoice(100, 40, nut_price: 600), exact)
  order.rule(0, :pay_what_matches, 4)
  order.rule(0, :pay_as_billed, 5)
  expect order.entries[0].settlement?.amount() == 110_000
}

test "a canceled invoice uses no units" {
  var order = hardware()
  order.receive(receipt(90, 40), exact)
  order.bill(invoice(100, 40), exact)
  order.rule(0, :cancel, 4)
  expect (order.free(0), order.free(1)) == (90, 40)
}

test "an invoice that comes before its order waits for it" {
  var order = unfiled_hardware()
  order.receive(receipt(100, 40), loose)
  order.bill(invoice(100, 40), loose)
  expect held(order) == [true]
  order.put_on_file(loose, 6)
  expect order.entries[0].settlement?.day == 6
}

test "a copy leaves its units to the next invoice, whatever became of the one that it copies" {
  ruling: Ruling? = each(none, some(:cancel), some(:pay_what_matches), some(:pay_as_billed))
  var order = hardware()
  order.bill(invoice(50, 20, nut_price: 600), loose)
  if ruling is some(chosen) { order.rule(0, chosen, 1) }
  order.bill(invoice(50, 20), loose)
  order.bill(invoice(50, 20, delivered_on: 1), loose)
  order.receive(receipt(100, 40), loose)
  expect held(order) == [ruling is none, true, false]
}

test "a copy is paid nothing if it's corrected, and uses up no units if it's paid anyway" {
  (ruling, cents) = each((Ruling.pay_what_matches, 0), (Ruling.pay_as_billed, 60_000))
  var order = hardware()
  order.receive(receipt(100, 40), exact)
  order.bill(invoice(50, 20), exact)
  order.bill(invoice(50, 20), exact)
  order.rule(1, ruling, 4)
  expect order.entries[1].settlement?.amount() == cents and order.free(0) == 50
}

test "a correction doesn't raise a price that was below the order's" {
  var order = hardware()
  order.receive(receipt(90, 40), exact)
  order.bill(invoice(100, 40, nut_price: 450), exact)
  order.rule(0, :pay_what_matches, 4)
  expect order.entries[0].settlement?.amount() == 90 * 1000 + 40 * 450
}

test "a price that's exactly 2.0% above the order's is accepted, and a cent more isn't" {
  (nut_price, is_accepted) = each((501, true), (510, true), (511, false))
  var order = hardware()
  order.receive(receipt(100, 40), exact)
  order.bill(invoice(100, 40, nut_price: nut_price), exact)
  expect order.has_prices_to_accept(exact) == is_accepted
  order.accept_prices(exact, 4)
  expect held(order) == [not is_accepted] and not order.has_prices_to_accept(exact)
  if is_accepted {
    expect order.entries[0].settlement?.amount() == 100_000 + 40 * nut_price
  }
}

test "of two dear invoices that want the same units, the older is accepted, and never a copy" {
  var order = hardware()
  order.receive(receipt(50, 20), exact)
  for delivered_on in [0, 0, 1] {
    order.bill(invoice(50, 20, nut_price: 505, delivered_on: delivered_on), exact)
  }

  order.accept_prices(exact, 4)
  expect held(order) == [false, true, true]

  // Accepting acts once, so the next receipt doesn't clear the third.
  order.receive(receipt(50, 20, delivered_on: 1), exact)
  expect held(order) == [false, true, true]
  order.accept_prices(exact, 5)
  expect held(order) == [false, true, false]
}

test "no price is accepted until the order is on file" {
  var order = unfiled_hardware()
  order.receive(receipt(100, 40), exact)
  order.bill(invoice(100, 40, nut_price: 505), exact)
  order.accept_prices(exact, 4)
  expect held(order) == [true] and not order.has_prices_to_accept(exact)
}
