const exact = Tolerances { price: 0, quantity: 0 }
const loose = Tolerances { price: 20, quantity: 0 }

const dear_invoice = Invoice {
  number: 1,
  arrived_on: 1,
  delivered_on: 0,
  lines: [Line { units: 10, price: 1010 }],
}

const full_receipt = Receipt { delivered_on: 0, reported_on: 2, units: [10] }

// Each of the two orders has an invoice that's 1% too dear, and no receipt yet.
fn two_holds(limits: Tolerances) -> Ledger {
  var books = Ledger(limits)
  for id in 0..2 {
    books.add_order([Line { units: 10, price: 1000 }])
    books.put_on_file(id, 0)
    books.bill(id, dear_invoice)
  }

  books
}

test "a receipt clears a hold on its own order only" {
  var books = two_holds(loose)
  books.receive(1, full_receipt)
  expect books.holds() == [Place { order: 0, entry: 0 }]
}

test "a hold is judged by the tolerances when it's checked, not when it arrived" {
  var books = two_holds(loose)
  books.set_tolerances(exact, 1)
  books.receive(1, full_receipt)
  expect books.holds().size == 2
}

test "loosening clears a hold at once, and tightening doesn't bring it back" {
  var books = two_holds(exact)
  books.receive(0, full_receipt)
  books.set_tolerances(loose, 5)
  books.set_tolerances(exact, 6)
  settled = books.entry(Place { order: 0, entry: 0 }).settlement
  expect settled?.day == 5 and settled?.authority == some(:automatic(loose))
}

test "a place that doesn't exist isn't on hold" {
  books = two_holds(exact)
  expect not books.is_held(Place { order: 2, entry: 0 })
  expect not books.is_held(Place { order: 0, entry: -1 })
}

test "an invoice that matches on arrival is settled that day, and not when its receipt came" {
  var books = Ledger(loose)
  books.add_order([Line { units: 10, price: 1000 }])
  books.put_on_file(0, 0)
  books.receive(0, full_receipt)
  books.bill(0, Invoice { ..dear_invoice, arrived_on: 7 })
  expect books.entry(Place { order: 0, entry: 0 }).settlement?.day == 7
}

test "a ruling is dated the day that it's made, and files no paper" {
  var books = two_holds(exact)
  books.receive(0, full_receipt)
  books.rule(
    Place { order: 0, entry: 0 },
    each(Ruling.pay_as_billed, :pay_what_matches, :cancel),
    9,
  )
  expect books.entry(Place { order: 0, entry: 0 }).settlement?.day == 9
  expect books.orders[0].receipts == [full_receipt] and books.orders[0].filed_on == 0
}
