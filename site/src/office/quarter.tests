import ../rules/papers { Authority }
import ../rules/triage { Cause }
import ../world/deals { Deal }
import ./holds
import ./samples { place_of }

fn played(seed: Int, limits: Tolerances) -> Quarter {
  var quarter = Quarter(seed)
  quarter.decide(:tolerate(limits))
  while not quarter.is_over() { quarter.finish_day() }
  quarter
}

fn quarter_of(take all: List<Deal>) -> Quarter {
  opened = samples.seasoned(all)
  Quarter { office: opened, yardstick: opened, opening_costs: Costs {} }
}

fn run_until(edit quarter: Quarter, date: Str) {
  while calendar.date(quarter.office.today) != date {
    if quarter.is_over() { panic("that date never came") }
    quarter.finish_day()
  }
}

// This is none unless the invoice is on hold and needs a call.
fn call_needed_for(quarter: Quarter, number: Int) -> Cause? {
  holds.all(quarter.office).first_where(hold => hold.number == number and hold.needs_call)?.cause
}

// When the invoice was settled, on whose authority, and for how many cents.
fn outcome(quarter: Quarter, number: Int) -> (Text, Authority, Int) {
  settled = quarter.office.books.entry(place_of(quarter.office, number)).settlement
    else panic("the invoice is still on hold")
  (calendar.date(settled.day), settled.authority, settled.amount())
}

fn dollars_and_holds(quarter: Quarter) -> (Int, Int) {
  ((quarter.costs().total() + 50) / 100, quarter.office.books.holds().size)
}

test "with no changes, the office does just as its yardstick does" {
  quarter = played(1, office.opening_tolerances)
  expect quarter.evenings.size == 65
  expect quarter.evenings.all(evening => evening.ours == evening.yardstick)
}

test "middling tolerances cost less than tight ones or loose ones" {
  seed = each(1, 2, 3)
  tight = played(seed, Tolerances { price: 0, quantity: 0 }).costs()
  middling = played(seed, Tolerances { price: 10, quantity: 10 }).costs()
  loose = played(seed, Tolerances { price: 50, quantity: 50 }).costs()
  expect tight.overpaid() == 0 and loose.missed < tight.missed
  expect middling.total() < min(tight.total(), loose.total())
}

test "nothing changes once the quarter is over" {
  var quarter = played(1, office.opening_tolerances)
  before = copy quarter
  quarter.finish_day()
  quarter.decide(:tolerate(Tolerances { price: 50, quantity: 50 }))
  expect quarter == before
}

test "a new Call first goes behind the earlier ones, and taking one back undoes just that" {
  var quarter = quarter_of([samples.sample(2), samples.sample(2), samples.sample(2)])
  before = copy quarter
  places = [2, 0, 1].map(id => Place { order: id, entry: 0 })
  for place in places { quarter.decide(:set_urgent(place, true)) }
  expect calls.queue(quarter.office, holds.all(quarter.office)).map(hold => hold.place) == places
  for place in places { quarter.decide(:set_urgent(place, false)) }
  expect quarter == before
}

test "paying anyway pays that invoice today, and leaves its receipt to come" {
  var quarter = quarter_of([samples.sample(2), samples.sample(2)])
  quarter.decide(:pay_anyway(Place { order: 1, entry: 0 }))
  expect quarter.office.books.holds() == [Place { order: 0, entry: 0 }]
  expect quarter.office.books.orders[1].entries[0].settlement?.day == 0
  expect quarter.office.books.orders[1].receipts.is_empty()
}

test "an evening counts her holds and her tolerances, and not the yardstick's" {
  var quarter = quarter_of([samples.sample(5), samples.sample(5)])
  limits = Tolerances { price: 7, quantity: 9 }
  quarter.decide(:tolerate(limits))
  quarter.decide(:pay_anyway(Place { order: 1, entry: 0 }))
  quarter.finish_day()
  expect quarter.evenings[0].held == 1 and quarter.evenings[0].tolerances == limits
}

test "after any decisions, each site has one clerk" (decisions: List<Decision>) {
  var quarter = quarter_of([samples.sample(2), samples.sample(none, price: 1100)])
  for decision in decisions {
    quarter.decide(decision)
    quarter.finish_day()
  }

  for site in Site.all {
    expect quarter.office.desks.sum(desk => desk.count(other => other == site)) == 1
  }
}

test "a copy stays on hold when a receipt comes, and the real invoice is paid" {
  var quarter = Quarter(6)
  run_until(edit quarter, "Mar 16")
  expect call_needed_for(quarter, 4378) == :copy
  while not quarter.is_over() { quarter.finish_day() }
  expect outcome(quarter, 4375) == ("Mar 19", :person(:pay_what_matches), 730_800)
  expect dollars_and_holds(quarter) == (24_225, 240)
}

test "a copy that's called about first is canceled that day" {
  var quarter = Quarter(6)
  run_until(edit quarter, "Mar 16")
  quarter.decide(:set_urgent(place_of(quarter.office, 4378), true))
  quarter.finish_day()
  expect outcome(quarter, 4378) == ("Mar 16", :person(:cancel), 0)
}

test "a copy can be paid anyway" {
  var quarter = Quarter(6)
  run_until(edit quarter, "Mar 16")
  quarter.decide(:pay_anyway(place_of(quarter.office, 4378)))
  expect outcome(quarter, 4378) == ("Mar 16", :person(:pay_as_billed), 730_800)
}

test "a copy that's paid anyway is overpaid in full, and the real invoice is still paid" {
  var quarter = Quarter(6)
  run_until(edit quarter, "Mar 16")
  quarter.decide(:pay_anyway(place_of(quarter.office, 4378)))
  run_until(edit quarter, "Mar 22")
  expect outcome(quarter, 4375) == ("Mar 19", :person(:pay_what_matches), 730_800)
  expect quarter.costs().undelivered == 730_800
}

test "a copy is held on arrival, though every receipt on its order is in" {
  var quarter = Quarter(1)
  run_until(edit quarter, "Mar 12")
  expect quarter.office.books.orders[place_of(quarter.office, 4351).order].receipts.size == 3
  expect call_needed_for(quarter, 4351) == :copy
  quarter.finish_day()
  expect outcome(quarter, 4348) == ("Mar 12", :person(:pay_what_matches), 768_400)
}

test "once a short invoice is paid anyway, the next isn't left to wait for a receipt that won't do" {
  var quarter = Quarter(2)
  run_until(edit quarter, "Mar 2")
  expect call_needed_for(quarter, 4351) == :short
  quarter.decide(:pay_anyway(place_of(quarter.office, 4351)))
  papers = quarter.office.books.orders[place_of(quarter.office, 4352).order]
  expect papers.entries[1].is_held() and papers.receipts.size == 1
  expect call_needed_for(quarter, 4352) == :short
}

test "a new visitor's quarter, with no changes, has a known cost" {
  expect dollars_and_holds(played(2, office.opening_tolerances)) == (21_690, 236)
}
