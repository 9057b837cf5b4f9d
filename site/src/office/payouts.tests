import ./samples { idle, sample }

const only = Place { order: 0, entry: 0 }

test "a discount is earned on its last day, and not the morning after" {
  (day, earned) = each((8, 2000), (9, 0))
  var office = Office([sample(day)], 0)
  expect payout_on(office, only) is none
  idle(edit office, 20)
  expect payout_on(office, only)
    == Payout { day, settled: 100_000, earned, late_fees: 0, paid: 100_000 - earned }
}

test "a correction shrinks the discount, down to nothing" {
  (delivered, earned) = each((97, 1940), (0, 0))
  var office = Office([sample(0, price: 1100, delivered: delivered)], 0)
  office.books.rule(only, :pay_what_matches, 0)
  settled = delivered * 1000
  expect payout_on(office, only)
    == Payout { day: 0, settled, earned, late_fees: 0, paid: settled - earned }
  expect costs.missed_discount(office, only) == 0
}

test "an invoice that clears on its due day pays no fee, and the morning after it pays one" {
  (day, late_fees) = each((20, 0), (21, 500), (25, 500), (26, 1000))
  var office = Office([sample(day)], 0)
  idle(edit office, 40)
  expect payout_on(office, only)
    == Payout { day, settled: 100_000, earned: 0, late_fees, paid: 100_000 + late_fees }
}
