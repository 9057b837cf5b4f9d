import ../rules/tolerances { Tolerances }
import ../world/calendar
import ./diary { Diary }
import ./payouts { Payout }
import ./preview { Release }
import ./samples { apr_12, place_of }
import ./holds

const apr_2 = 24

fn payout(seen: Office, number: Int) -> Payout {
  payouts.payout_on(seen, place_of(seen, number)) else panic("the invoice is still on hold")
}

fn is_held(seen: Office, number: Int) -> Bool { seen.books.is_held(place_of(seen, number)) }

fn accepted(seen: Office) -> List<Int> {
  places = seen.books.places_where(entry => entry.settlement?.authority is some(:price_accepted(_)))
  places.map(place => seen.books.entry(place).invoice.number)
}

test "Dunmore's prices on Apr 12 are paid with their discounts and late fees" {
  var lived = Diary { today: apr_12 }.replay()
  expect preview.of_prices(lived.office, :dunmore)
    == Release { count: 7, overdue: 3, billed: 3_387_234, overpriced: 25_254, discounts: 5989 }
  lived.decide(:accept_prices(:dunmore))
  seen = lived.office
  expect accepted(seen) == [4259, 4264, 4453, 4550, 4573, 4596, 4689]
  expect payout(seen, 4550).paid == 583_776
  expect payout(seen, 4689).paid == 593_003 and payout(seen, 4689).earned == 5989
  expect payout(seen, 4259).paid == 441_303 and payout(seen, 4259).late_fees == 6519
  expect [4199, 4255, 4400, 4265].all(number => is_held(seen, number))
}

test "the tolerance on units applies to an accepted price" {
  var lived = Diary { today: apr_12 }.replay()
  lived.decide(:tolerate(Tolerances { price: 3, quantity: 20 }))
  shown = preview.of_prices(lived.office, :dunmore)
  expect shown.count == 8 and shown.billed == 3_908_754
  lived.decide(:accept_prices(:dunmore))
  expect accepted(lived.office) == [4259, 4264, 4400, 4453, 4550, 4573, 4596, 4689]
  expect payout(lived.office, 4400).paid == 526_734
}

test "an invoice that's 2.1% above its order stays on hold" {
  var lived = Diary { today: apr_12 }.replay()
  lived.decide(:accept_prices(:eastgate))
  expect accepted(lived.office) == [4630] and payout(lived.office, 4630).paid == 334_196
  expect is_held(lived.office, 4725)
}

test "accepting acts once, so a hold whose receipt comes later is still too dear" {
  var lived = Diary { today: apr_2 }.replay()
  lived.decide(:accept_prices(:corvus))
  expect [4310, 4608].map(number => payout(lived.office, number).paid) == [339_207, 401_266]
  for _ in 0..3 { lived.finish_day() }
  seen = lived.office
  expect calendar.date(seen.today) == "Apr 7" and accepted(seen) == [4310, 4608]
  late = place_of(seen, 4638)
  expect seen.books.orders[late.order].receipts.any(receipt => receipt.reported_on == seen.today)
  expect is_held(seen, 4638) and holds.assess(seen, late).cause == :price
  expect seen.books.tolerances.price == 3
}

test "no price is accepted once the quarter is over" {
  var lived = Diary { today: 65 }.replay()
  before = copy lived
  expect can_accept(lived.office, :dunmore)
  lived.decide(:accept_prices(:dunmore))
  expect lived == before
}
