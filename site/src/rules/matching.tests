// Compares the ledger with a plain model of the rules in README.md, which shares no code with it.
// The claims are about one call each, and this is about where a whole run of them ends up.
import ./ledger { Ledger, Place }
import ./papers { Authority, Invoice, Receipt, Ruling }
import ./tolerances { Line, Tolerances }

// Each choice is one of a few, so that papers overlap and land on the tolerances' edges.
table Load | units: Int {
  nothing  | 0
  short    | 9
  half     | 10
  whole    | 20
}

table Price | cents: Int {
  low       | 90
  agreed    | 100
  dear      | 101
  dearer    | 102
  dearest   | 103
}

table Slack | price: Int | quantity: Int {
  exact     | 0          | 0
  on_price  | 10         | 0
  on_both   | 10         | 100
  loose     | 30         | 0
}

type Truck = first | second | third

type Step =
  | file
  | receive(Truck, bolts: Load, nuts: Load)
  | bill(Truck, bolts: Load, nuts: Load, nut_price: Price)
  | tolerate(Slack)
  | rule(Truck, Ruling)
  | accept_prices

const ordered = Line { units: 20, price: 100 }

// `paid` has the units and the price that were paid on each line.
data Outcome { day: Int, authority: Authority, paid: List<Line> }
data Bill { truck: Truck, lines: List<Line>, outcome: Outcome? = none }

data Model {
  is_filed: Bool = false,
  limits: Tolerances = Tolerances { price: 0, quantity: 0 },
  reported: List<Truck> = [],
  received: List<Int> = [0, 0],
  used: List<Int> = [0, 0],
  bills: List<Bill> = [],
}

fn Model.left(self, item: Int) -> Int { max(0, min(ordered.units, @received[item]) - @used[item]) }

fn Model.is_repeat(self, at: Int) -> Bool {
  @bills[..at].any(bill => bill.truck == @bills[at].truck)
}

fn Model.passes(self, item: Int, line: Line) -> Bool {
  highest_price = ordered.price + ordered.price * @limits.price / 1000
  may_be_missing = line.units * @limits.quantity / 1000
  line.units == 0 or (line.price <= highest_price and line.units - may_be_missing <= @left(item))
}

// The hold would clear if its nuts were at the order's price, and they're at most 2% above that.
fn Model.is_acceptable(self, at: Int) -> Bool {
  (bolts, nuts) = (@bills[at].lines[0], @bills[at].lines[1])
  may_clear = @is_filed and @bills[at].outcome is none and not @is_repeat(at)
  may_clear
    and @passes(0, bolts)
    and @passes(1, Line { ..nuts, price: ordered.price })
    and (nuts.units == 0 or nuts.price <= 102)
}

fn Model.settle(edit self, at: Int, authority: Authority, day: Int) {
  var paid = copy @bills[at].lines
  for item in 0..2 {
    if authority == :person(:pay_what_matches) {
      paid[item].units = if @is_repeat(at) { 0 } else { min(paid[item].units, @left(item)) }
      paid[item].price = min(paid[item].price, ordered.price)
    }

    if authority == :person(:cancel) { paid[item].units = 0 }
    if not @is_repeat(at) { @used[item] += paid[item].units }
  }

  @bills[at].outcome = Outcome { day, authority, paid: paid.filter(line => line.units > 0) }
}

fn Model.oldest_match(self) -> Int? {
  for at, bill in @bills {
    may_clear = @is_filed and bill.outcome is none and not @is_repeat(at)
    if may_clear and @passes(0, bill.lines[0]) and @passes(1, bill.lines[1]) { return at }
  }

  none
}

// Takes the step in both. Each is on a day of its own, so a wrong date shows.
fn take_step(edit model: Model, edit books: Ledger, step: Step, day: Int) {
  match step {
    :file => {
      model.is_filed = true
      books.put_on_file(0, day)
    }
    :receive(truck, bolts, nuts) => if not model.reported.has(truck) {
      model.reported.push(truck)
      model.received[0] += bolts.units
      model.received[1] += nuts.units
      books.receive(0, Receipt {
        delivered_on: -Int(truck),
        reported_on: day,
        units: [bolts.units, nuts.units],
      })
    }
    :bill(truck, bolts, nuts, nut_price) => {
      lines: List<Line> = [
        Line { ..ordered, units: bolts.units },
        Line { units: nuts.units, price: nut_price.cents },
      ]
      model.bills.push(Bill { truck, lines })
      books.bill(0, Invoice { number: day, arrived_on: day, delivered_on: -Int(truck), lines })
    }
    :tolerate(slack) => {
      model.limits = Tolerances { price: slack.price, quantity: slack.quantity }
      books.set_tolerances(model.limits, day)
    }
    :rule(truck, ruling) => if model.bills.find_last_where(bill => bill.truck == truck)
        is some(at) {
      if model.bills[at].outcome is none { model.settle(at, :person(ruling), day) }
      books.rule(Place { order: 0, entry: at }, ruling, day)
    }
    :accept_prices => {
      for at in 0..model.bills.size {
        if model.is_acceptable(at) { model.settle(at, :price_accepted(model.limits), day) }
      }

      books.accept_prices(0, day)
    }
  }

  loop {
    at = model.oldest_match() else break
    model.settle(at, :automatic(model.limits), day)
  }
}

fn outcomes(books: Ledger) -> List<Outcome?> {
  books.orders[0].entries.map(entry => entry.settlement.map(settled => {
    paid = settled.payments.map(payment => payment.line).filter(line => line.units > 0)
    Outcome { day: settled.day, authority: settled.authority, paid }
  }))
}

test "each invoice is settled when, how and for what the model says" (steps: List<Step>) {
  var model = Model {}, books = Ledger(model.limits)
  books.add_order([ordered, ordered])
  for day, step in steps {
    take_step(edit model, edit books, step, day)
    expect outcomes(books) == model.bills.map(bill => bill.outcome)
  }
}
