import ./samples { sample }

test "a preview adds up just the holds that would clear" {
  opened =
    Office([sample(0, price: 1010), sample(0, delivered: 98), sample(0, price: 1030), sample(5)], 0)
  expect release(opened, Tolerances { price: 20, quantity: 20 })
    == Release { count: 2, discounts: 2020 + 2000, overpriced: 1000, unsupported: 2000 }
}
