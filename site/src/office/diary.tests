import ../rules/tolerances { Tolerances }

test "a saved diary gives back the same quarter" {
  loosen = Decision.tolerate(Tolerances { price: 20, quantity: 10 })
  move = Decision.assign(:reno, :chloe, 0)
  var lived = Quarter(7)
  lived.finish_day()
  lived.decide(loosen)
  lived.finish_day()
  lived.decide(move)

  notes: List<Note> = [Note { day: 1, decision: loosen }, Note { day: 2, decision: move }]
  saved = json.encode(Diary { seed: 7, today: 2, notes })
  expect json.decode<Diary>(saved).replay() == lived
}
