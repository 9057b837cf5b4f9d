import ./samples

fn played(seed: Int, limits: Tolerances) -> Quarter {
  var quarter = Quarter(seed)
  quarter.decide(:tolerate(limits))
  while not quarter.is_over() { quarter.finish_day() }
  quarter
}

test "with no changes, the office does just as its yardstick does" {
  quarter = played(1, office.opening_tolerances)
  expect quarter.evenings.size == 65
  expect quarter.evenings.all(evening => evening.ours == evening.yardstick)
}

test "middling tolerances cost less than tight ones or loose ones" {
  seed = each(1, 2, 3)
  tight = played(seed, Tolerances { price: 0, quantity: 0 }).costs()
  middling = played(seed, Tolerances { price: 10, quantity: 10 }).costs()
  loose = played(seed, Tolerances { price: 50, quantity: 50 }).costs()
  expect tight.overpaid() == 0 and loose.missed < tight.missed
  expect middling.total() < min(tight.total(), loose.total())
}

test "nothing changes once the quarter is over" {
  var quarter = played(1, office.opening_tolerances)
  before = copy quarter
  quarter.finish_day()
  quarter.decide(:tolerate(Tolerances { price: 50, quantity: 50 }))
  expect quarter == before
}

test "after any decisions, each site has one clerk" (decisions: List<Decision>) {
  opened = Office([samples.sample(2), samples.sample(none, price: 1100)], 0)
  var quarter = Quarter { office: opened, yardstick: opened, opening_costs: Costs {} }
  for decision in decisions {
    quarter.decide(decision)
    quarter.finish_day()
  }

  for site in Site.all {
    expect quarter.office.desks.sum(desk => desk.count(other => other == site)) == 1
  }
}
