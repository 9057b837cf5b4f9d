import ./samples { billed_twice, idle, sample }

test "a preview adds up just the holds that would clear" {
  opened =
    Office([sample(0, price: 1010), sample(0, delivered: 98), sample(0, price: 1030), sample(5)], 0)
  expect release(opened, Tolerances { price: 20, quantity: 20 })
    == Release { count: 2, discounts: 2020 + 2000, overpriced: 1000, unsupported: 2000 }
}

test "new tolerances don't clear a copy, and their preview doesn't count it" {
  var opened = Office([billed_twice()], 0)
  expect opened.books.holds().map(place => place.entry) == [0, 1, 2]
  limits = Tolerances { price: 10, quantity: 0 }
  expect release(opened, limits) == Release { count: 1, discounts: 2020, overpriced: 1000 }
  opened.books.set_tolerances(limits, 0)
  expect opened.books.holds().map(place => place.entry) == [0, 2]
  opened.books.set_tolerances(Tolerances { price: 50, quantity: 0 }, 0)
  expect opened.books.holds().map(place => place.entry) == [2]
}

test "units with no receipt count at the order's price, so that no cent is shown twice" {
  opened = Office([sample(0, price: 1020, delivered: 98)], 0)
  expect release(opened, Tolerances { price: 20, quantity: 20 })
    == Release { count: 1, discounts: 2040, overpriced: 2000, unsupported: 2000 }
}

test "a preview counts the overdue holds among just those that would clear" {
  (days, overdue) = each((20, 0), (21, 1))
  var opened = Office([sample(0, price: 1010), sample(0, price: 1030)], 0)
  idle(edit opened, days)
  expect release(opened, Tolerances { price: 20, quantity: 0 })
    == Release { count: 1, overdue, overpriced: 1000 }
}
