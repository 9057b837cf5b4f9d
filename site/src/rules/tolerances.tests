const usual = Tolerances { price: 15, quantity: 20 }

test "a price may be over by exactly the tolerance, and no more" {
  expect usual.allows(Line { units: 10, price: 1015 }, 1000, 10)
  expect not usual.allows(Line { units: 10, price: 1016 }, 1000, 10)
}

test "a line may be short by exactly the tolerance, and no more" {
  expect usual.allows(Line { units: 100, price: 1000 }, 1000, 98)
  expect not usual.allows(Line { units: 100, price: 1000 }, 1000, 97)
  expect not usual.allows(Line { units: 49, price: 1000 }, 1000, 48)
}

test "a low price doesn't make up for missing units" {
  expect usual.allows(Line { units: 10, price: 1 }, 1000, 10)
  expect not usual.allows(Line { units: 10, price: 1 }, 1000, 9)
}

test "a line that bills nothing passes at any price" {
  expect usual.allows(Line { units: 0, price: 9999 }, 1000, 0)
}
