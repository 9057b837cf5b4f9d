test "a seed always gives the same quarter, and another seed doesn't" {
  expect invent(1) == invent(1) and invent(1) != invent(2)
}

test "papers arrive in every order, and some never do" {
  all = invent(1)
  expect all.count(deal => deal.deliveries.size > 1) > all.size / 3
  expect all.any(deal => deal.filed_on is some(day) and day > deal.invoices[0].arrived_on)
  expect all.any(
    deal => deal.deliveries[0].reported_on is some(day) and day < deal.invoices[0].arrived_on
  )
  expect all.any(
    deal => deal.deliveries[0].reported_on is some(day) and day > deal.invoices[0].arrived_on
  )
  expect all.any(deal => deal.deliveries[0].reported_on is none)
  expect all.any(deal => deal.invoices.size > deal.deliveries.size)
}

test "the parts of an order are billed in full, and no more is delivered than was ordered" {
  for deal in invent(each(1, 2, 3)) {
    for item, line in deal.lines {
      originals = deal.invoices[..deal.deliveries.size]
      expect originals.sum(invoice => invoice.lines[item].units) == line.units
      expect deal.deliveries.sum(delivery => delivery.units[item]) <= line.units
    }
  }
}

// Two on one day would share a receipt, and the second one's invoice would pass for a copy.
test "an order's deliveries come on different days, after it's placed" (seed: u32) {
  for deal in invent(seed) {
    var previous = deal.placed_on
    for part, delivery in deal.deliveries {
      expect delivery.day > previous and deal.invoices[part].delivered_on == delivery.day
      previous = delivery.day
    }
  }
}
