import ../rules/tolerances { Tolerances }
import ./samples { idle, sample }

test "a discount is kept on its last day, and missed the morning after" {
  var office = Office([sample(8), sample(9), sample(none)], 0)
  idle(edit office, 8)
  expect to_date(office) == Costs {}
  idle(edit office, 1)
  expect to_date(office) == Costs { missed: 4000 }
}

test "what a tolerance lets through is overpaid, and no cent is counted twice" {
  var office = Office([sample(0, price: 1020, delivered: 97)], 0)
  office.books.set_tolerances(Tolerances { price: 20, quantity: 30 }, 0)
  expect to_date(office) == Costs { overpriced: 2000, undelivered: 3000 }
  expect to_date(office).total() == 100 * 1020 - 97 * 1000
}

test "paying ahead of a receipt costs nothing if the goods came, but a copy costs it all" {
  var deal = sample(none)
  deal.invoices.push(copy deal.invoices[0])
  var office = Office([deal], 0)
  office.books.rule(Place { order: 0, entry: 0 }, :pay_as_billed, 0)
  idle(edit office, 20)
  expect to_date(office) == Costs {}
  office.books.rule(Place { order: 0, entry: 1 }, :pay_as_billed, 20)
  expect to_date(office) == Costs { undelivered: 100_000 }
}

test "a price below the order's doesn't make up for another's overpayment" {
  var office = Office([sample(0, price: 900), sample(0, price: 1002)], 0)
  expect office.books.holds().is_empty() and to_date(office) == Costs { overpriced: 200 }
}

test "a late fee is a cost as soon as it's charged, shrinks with a correction, and isn't overpaid" {
  var office = Office([sample(0, price: 1100)], 0)
  idle(edit office, 20)
  expect to_date(office) == Costs { missed: 2200 }
  idle(edit office, 1)
  expect to_date(office) == Costs { missed: 2200, late_fees: 550 }
  expect to_date(office).total() == 2750 and to_date(office).overpaid() == 0
  office.books.rule(Place { order: 0, entry: 0 }, :pay_what_matches, 21)
  idle(edit office, 10)
  expect to_date(office) == Costs { missed: 2200, late_fees: 500 }
}
