import ../rules/papers { Invoice }
import ../world/deals { Deal }
import ./samples { billed_twice, idle, sample }

test "a preview adds up just the holds that would clear" {
  opened =
    Office([sample(0, price: 1010), sample(0, delivered: 98), sample(0, price: 1030), sample(5)], 0)
  expect of_tolerances(opened, Tolerances { price: 20, quantity: 20 }) == Release {
    count: 2,
    billed: 201_000,
    discounts: 2020 + 2000,
    overpriced: 1000,
    unsupported: 2000,
  }
}

test "new tolerances don't clear a copy, and their preview doesn't count it" {
  var opened = Office([billed_twice()], 0)
  expect opened.books.holds().map(place => place.entry) == [0, 1, 2]
  limits = Tolerances { price: 10, quantity: 0 }
  expect of_tolerances(opened, limits)
    == Release { count: 1, billed: 101_000, discounts: 2020, overpriced: 1000 }
  opened.books.set_tolerances(limits, 0)
  expect opened.books.holds().map(place => place.entry) == [0, 2]
  opened.books.set_tolerances(Tolerances { price: 50, quantity: 0 }, 0)
  expect opened.books.holds().map(place => place.entry) == [2]
}

test "units with no receipt count at the order's price, so that no cent is shown twice" {
  opened = Office([sample(0, price: 1020, delivered: 98)], 0)
  expect of_tolerances(opened, Tolerances { price: 20, quantity: 20 })
    == Release { count: 1, billed: 102_000, discounts: 2040, overpriced: 2000, unsupported: 2000 }
}

test "a preview counts the overdue holds among just those that would clear" {
  (days, overdue) = each((20, 0), (21, 1))
  var opened = Office([sample(0, price: 1010), sample(0, price: 1030)], 0)
  idle(edit opened, days)
  expect of_tolerances(opened, Tolerances { price: 20, quantity: 0 })
    == Release { count: 1, overdue, billed: 101_000, overpriced: 1000 }
}

test "a preview adds up just that supplier's holds that are only a little too dear" {
  (days, discounts) = each((8, 2040), (9, 0))
  var opened = Office(
    [
      sample(0, price: 1020),
      sample(0, price: 1021),
      sample(0, price: 1010, delivered: 99),
      sample(none, price: 1010),
      Deal { ..sample(0, price: 1010), supplier: :corvus },
    ],
    0,
  )

  idle(edit opened, days)
  expect of_prices(opened, :alder)
    == Release { count: 1, billed: 102_000, overpriced: 2000, discounts }
  prices.accept(edit opened, :alder)
  expect opened.books.holds().map(place => place.order) == [1, 2, 3, 4]
}

test "a preview counts just one of two holds that want the same units, and no copy" {
  dear = billed_twice().invoices[1]
  invoices = [-2, -1, -1].map(delivered_on => Invoice { ..dear, delivered_on })
  opened = Office([Deal { ..billed_twice(), invoices, deliveries: sample(0).deliveries }], 0)
  expect of_prices(opened, :alder)
    == Release { count: 1, billed: 101_000, overpriced: 1000, discounts: 2020 }
}
