import ../world/deals { Deal }
import ./samples { idle, sample, seasoned }

test "a hold is left alone until it has waited longer than its warehouse takes" {
  var office = seasoned([sample(none)])
  expect all(office)[0].forecast == Forecast { waited: 0, chance: 75, expected_on: 2 }
  idle(edit office, 3)
  expect all(office)[0].forecast == Forecast { waited: 3, chance: 50, expected_on: 4 }
  expect not all(office)[0].needs_call
  idle(edit office, 1)
  expect all(office)[0].needs_call
}

test "the same wait is usual at a slow warehouse and too long at a quick one" {
  var office = seasoned([sample(none, site: :reno), sample(none, site: :laredo)])
  office.lags[Int(Site.laredo)].learn(:took(9))
  idle(edit office, 5)
  expect all(office).map(hold => hold.needs_call) == [true, false]
  expect all(office).map(hold => hold.is_cutting_it_fine(5)) == [false, true]
}

test "a wrong price needs a call at once, and a missing order waits on Purchasing" {
  office = seasoned([sample(2, price: 1100), Deal { ..sample(0), filed_on: none }])
  expect all(office).map(hold => (hold.site, hold.needs_call))
    == [(:reno, true), (:purchasing, false)]
  expect all(office)[0].offer == Offer { cents: 2200, last_day: 8 }
}

test "a missing order's wait counts from the day that it was placed" {
  office = seasoned([Deal { ..sample(0), placed_on: -3, filed_on: none }])
  expect all(office)[0].forecast == Forecast { waited: 3, chance: 50, expected_on: 1 }
}

test "a paper that's expected on a discount's last day is in time for it" {
  (days, is_too_late) = each((8, false), (9, true))
  var office = Office([sample(none)], 0)
  office.lags[Int(Site.reno)].learn(:took(days))
  expect all(office)[0].is_cutting_it_fine(0) == is_too_late
  expect not all(office)[0].is_cutting_it_fine(9)
}

test "the forecast can't see when a receipt will really come" {
  expect all(seasoned([sample(1)])) == all(seasoned([sample(none, delivered: 50)]))
}

test "left alone, most likely holds do clear and most of the others don't" {
  var office = Office(deals.invent(each(1, 2, 3)), -25)
  idle(edit office, 20)
  verdicts = all(office)
  idle(edit office, 15)
  likely = verdicts.filter(hold => not hold.needs_call)
  stuck = verdicts.filter(hold => hold.needs_call)
  expect likely.count(hold => office.books.is_held(hold.place)) * 3 < likely.size
  expect stuck.count(hold => not office.books.is_held(hold.place)) * 10 < stuck.size
}
