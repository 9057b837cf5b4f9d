import ../rules/tolerances { Tolerances }

test "a saved diary gives back the same quarter" {
  loosen = Decision.tolerate(Tolerances { price: 20, quantity: 10 })
  move = Decision.assign(:reno, :chloe, 0)
  var lived = Quarter(7)
  lived.finish_day()
  lived.decide(loosen)
  lived.finish_day()
  lived.decide(move)

  notes: List<Note> = [Note { day: 1, decision: loosen }, Note { day: 2, decision: move }]
  saved = json.encode(Diary { seed: 7, today: 2, notes })
  expect json.decode<Diary>(saved).replay() == lived
}

test "a day's decisions are replayed in their order, and before that day's calls" {
  var lived = Quarter(2), notes = List<Note>()
  held = lived.office.books.holds()
  for decision in [
    Decision.tolerate(Tolerances { price: 20, quantity: 10 }),
    :tolerate(Tolerances { price: 0, quantity: 0 }),
    :call_below(80),
    :pay_anyway(held[held.size - 1]),
    :set_urgent(held[held.size - 2], true),
  ] {
    lived.decide(decision)
    notes.push(Note { day: 0, decision })
  }

  lived.finish_day()
  expect json.decode<Diary>(json.encode(Diary { seed: 2, today: 1, notes })).replay() == lived
}
