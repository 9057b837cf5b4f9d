test "a discount is described by when the invoice was settled" {
  offer = Offer { cents: 2000, last_day: 4 }
  expect discount(offer, none, 4) == "The $20 discount lasts through Mar 5."
  expect discount(offer, none, 5) == "The $20 discount was missed after Mar 5."
  expect discount(offer, 4, 9) == "The $20 discount was earned."
  expect discount(offer, 5, 9) == "The $20 discount was missed after Mar 5."
}

test "the odds give the history behind them" {
  var learned = Lag()
  for days in [1, 3, 3] { learned.learn(:took(days)) }
  learned.learn(:lost)
  expect odds(Forecast { waited: 1, chance: 50, expected_on: 3 }, learned)
    == "Lately, 2 of 3 still missing by now came without a call, so the console gives it a cautious 50%, probably by Mar 4."
}
