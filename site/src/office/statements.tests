import ../rules/papers { Day, Invoice }
import ../world/cast { Clerk, Site }
import ../world/deals { Deal }
import ./calls
import ./samples { idle, sample, seasoned }

// An invoice for 100 units at too high a price, which is Ben's unless its site is changed.
fn dear(
  number: Int,
  supplier: Supplier = :alder,
  arrived_on: Day = 0,
  price: Size = 1100,
  site: Site = :reno,
) -> Deal {
  deal = sample(0, site: site, price: price)
  Deal { ..deal, supplier, invoices: [Invoice { ..deal.invoices[0], number, arrived_on }] }
}

fn with_copy(take deal: Deal, number: Int) -> Deal {
  deal.invoices.push(Invoice { ..deal.invoices[0], number })
  deal
}

// It's day 25, and only this clerk has any sites.
fn office_of(clerk: Clerk, take all: List<Deal>) -> Office {
  var opened = seasoned(all)
  for site in Site.all { opened.assign(site, clerk, 0) }
  opened.statement_clerk = clerk
  idle(edit opened, 25)
  opened
}

// Makes a day's calls, and gives each as its supplier, if it's a statement call, and its invoices.
fn calls_of(edit opened: Office) -> List<Text> {
  before = opened.calls.size
  calls.make_todays(edit opened)
  opened.calls[before..].map(call => match call.topic {
    :hold(only) => number_at(opened, only.place)
    :statement(supplier, inquiries) =>
      "{supplier.name} {inquiries.map(each_one => number_at(opened, each_one.place)).join(" ")}"
  })
}

fn number_at(opened: Office, place: Place) -> Text { "{opened.books.entry(place).invoice.number}" }

test "it goes to the largest overdue sum, which leaves out copies and holds that are due today" {
  var opened = office_of(:chloe, [
    dear(1, supplier: :alder, price: 2000),
    with_copy(dear(2, supplier: :brightline, price: 2000), 3),
    dear(4, supplier: :corvus, arrived_on: 5, price: 9000),
    dear(5, supplier: :ferris),
    dear(6, supplier: :ferris),
  ])
  expect calls_of(edit opened) == ["ferris 5 6"]

  // Alder and Brightline are tied.
  expect calls_of(edit opened) == ["alder 1"]
  expect calls_of(edit opened) == ["brightline 2 3"]
}

test "it takes the three oldest, with ties to the lower number, and then every copy" {
  var opened = office_of(:chloe, [
    dear(9, arrived_on: 2),
    with_copy(dear(8, arrived_on: 2), 20),
    dear(10, arrived_on: 1),
    with_copy(dear(11, arrived_on: 24), 21),
    dear(12, arrived_on: 0),
    with_copy(dear(13, supplier: :ferris), 22),
  ])
  expect calls_of(edit opened) == ["alder 12 10 8 20 21"]
}

test "a hold whose order is fetched may be taken again, and one that has cleared meanwhile isn't" {
  var unfiled = office_of(:chloe, [Deal { ..dear(1), filed_on: none }, dear(2), dear(3)])
  expect calls_of(edit unfiled) == ["alder 1 1 2"]

  var split = Deal { ..samples.billed_twice(), filed_on: none }
  split.invoices.truncate(2)
  for edit invoice in split.invoices { invoice.lines[0].price = 1000 }
  var cleared = office_of(:chloe, [split, dear(3), dear(4)])
  expect calls_of(edit cleared) == ["alder 1 3 4"] and cleared.books.holds().is_empty()
}

test "an overdue hold that's likely to clear alone is left, and the clerk calls as usual" {
  var opened = office_of(:ben, [sample(30), with_copy(dear(2, arrived_on: 24), 3)])
  opened.lags[Int(Site.reno)].learn(:took(30))
  expect holds.all(opened)[0].is_overdue and not holds.all(opened)[0].needs_call
  expect calls_of(edit opened) == ["2", "3"]
}

test "it takes the first call that no urgent hold of the clerk's needs, and only one" {
  (urgent, made): (List<Int>, List<Text>) =
    each(([], ["alder 1", "3"]), ([3], ["4", "alder 1"]), ([3, 2], ["4", "3"]))
  var opened = office_of(:ben, [
    dear(1, price: 1200),
    dear(2, supplier: :ferris),
    dear(3, arrived_on: 24),
    dear(4, arrived_on: 25),
  ])
  opened.urgent = urgent.map(order => Place { order, entry: 0 })
  expect calls_of(edit opened) == made
}

test "a clerk with no sites makes it, and it ends the turn of another clerk's urgent hold" {
  var opened = office_of(:chloe, [dear(1)])
  opened.statement_clerk = :amara
  opened.urgent = [Place { order: 0, entry: 0 }]
  expect calls_of(edit opened) == ["alder 1"] and opened.calls[0].clerk == :amara
  expect opened.urgent.is_empty()
}

test "it's never needless, though a call about the same hold would be" {
  clerk: Clerk? = each(some(Clerk.ben), none)
  var opened = office_of(:ben, [sample(30)])
  opened.statement_clerk = clerk
  calls.make_todays(edit opened)
  expect opened.calls.map(call => call.is_needless()) == [clerk is none]
}
