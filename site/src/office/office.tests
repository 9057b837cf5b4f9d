import ./samples { billed_twice, idle, sample }

test "a hold clears on the morning that its receipt comes, and the lag is learned then" {
  var office = Office([sample(3, site: :joliet)], 0)
  idle(edit office, 2)
  expect office.books.holds().size == 1 and office.lag(:joliet).outcomes.is_empty()
  idle(edit office, 1)
  expect office.books.holds().is_empty()
  expect office.lag(:joliet).outcomes == [:took(3)] and office.lag(:reno).outcomes.is_empty()
}

test "a receipt that was fetched early isn't counted again" {
  var office = Office([sample(3)], 0)
  office.file_receipt(0, 0)
  idle(edit office, 5)
  expect office.books.orders[0].received(0) == 100 and office.lag(:reno).outcomes == [:took(3)]
}

test "an order that was fetched early isn't filed or learned from again" {
  var office = Office([Deal { ..sample(0), filed_on: 4 }], 0)
  idle(edit office, 1)
  office.file_order(0)
  idle(edit office, 5)
  expect office.books.orders[0].filed_on == 1 and office.lag(:purchasing).outcomes == [:took(4)]
}

test "a lost paper is learned of only once a call has found it" {
  var office = Office([Deal { ..sample(none), filed_on: none }], 0)
  idle(edit office, 20)
  expect office.lags.all(lag => lag.outcomes.is_empty())
  office.file_order(0)
  office.file_receipt(0, 0)
  expect office.lag(:purchasing).outcomes == [:lost] and office.lag(:reno).outcomes == [:lost]
}

test "only late orders teach Purchasing's lag" {
  var office = Office([sample(0), Deal { ..sample(0), filed_on: 4 }], 0)
  expect office.books.holds().map(place => place.order) == [1]
  idle(edit office, 4)
  expect office.books.holds().is_empty() and office.lag(:purchasing).outcomes == [:took(4)]
}

test "putting an order on file doesn't clear a copy" {
  var office = Office([Deal { ..billed_twice(), filed_on: 1 }], -1)
  office.books.set_tolerances(Tolerances { price: 10, quantity: 0 }, -1)
  idle(edit office, 1)
  expect office.books.holds().map(place => place.entry) == [0, 1, 2]
  idle(edit office, 1)
  expect office.books.holds().map(place => place.entry) == [0, 2]
}

test "a site goes where it's dropped among its new clerk's, or last if that's past the end" {
  var office = Office([], 0)
  office.assign(:tacoma, :amara, 1)
  office.assign(:joliet, :ben, 9)
  expect office.desks == [[:tacoma, :savannah, :laredo], [:reno, :purchasing, :joliet], []]
}
