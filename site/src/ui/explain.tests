import ../office/diary { Diary }

test "a discount is described by when the invoice was settled" {
  offer = Offer { cents: 2000, last_day: 4 }
  expect discount(offer, none, 4) == "The $20 discount lasts through Mar 5."
  expect discount(offer, none, 5) == "The $20 discount was missed after Mar 5."
  expect discount(
    offer,
    Payout { day: 4, settled: 90_000, earned: 1800, late_fees: 0, paid: 88_200 },
    9,
  ) == "It was settled for $900.00, less the $18.00 discount that was earned."
  expect discount(
    offer,
    Payout { day: 5, settled: 90_000, earned: 0, late_fees: 0, paid: 90_000 },
    9,
  ) == "The $20 discount was missed after Mar 5."
}

test "an invoice that's corrected to nothing in time has neither earned nor missed a discount" {
  nothing = Payout { day: 4, settled: 0, earned: 0, late_fees: 0, paid: 0 }
  expect discount(Offer { cents: 2000, last_day: 4 }, nothing, 9)
    == "There's no discount to earn on it."
}

test "the odds give the history behind them" {
  var learned = Lag()
  for days in [1, 3, 3] { learned.learn(:took(days)) }
  learned.learn(:lost)
  expect odds(Forecast { waited: 1, chance: 50, expected_on: 3 }, :no_receipt, learned)
    == "Lately, 2 of 3 still missing by now came without a call. The console gives a cautious 50% chance that the receipt comes without a call, probably by Mar 4."
}

test "a wait for a receipt names a delivery that was made that long ago, and has none" (seed: u32) {
  seen = Diary { seed, today: 3 }.replay().office
  for hold in holds.all(seen).filter(hold => hold.cause == :no_receipt) {
    told = cause(hold, seen.today)
    expect seen.deals[hold.place.order].deliveries.any(delivery => {
      not seen.has_receipt(hold.place.order, delivery)
        and told.starts_with("After {words.days(seen.today - delivery.day)},")
        and told.ends_with("the {calendar.date(delivery.day)} delivery.")
    })
  }
}
