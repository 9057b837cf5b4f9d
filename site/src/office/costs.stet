// What the holds have cost. This is the score, so unlike the forecasts, it knows what was really
// delivered.
import ../rules/fees
import ../rules/ledger { Place }
import ../rules/order { is_copy }
import ./holds
import ./office { Office }

// The sums are in cents. `overpriced` was paid above the orders' prices, and `undelivered` was paid
// for goods that never come, which includes all that a copy bills for.
pub data Costs { missed: Int = 0, overpriced: Int = 0, undelivered: Int = 0, late_fees: Int = 0 }

pub fn Costs.overpaid(self) -> Int { @overpriced + @undelivered }

pub fn Costs.total(self) -> Int { @missed + @overpaid() + @late_fees }

pub fn Costs.since(self, earlier: Costs) -> Costs {
  Costs {
    missed: @missed - earlier.missed,
    overpriced: @overpriced - earlier.overpriced,
    undelivered: @undelivered - earlier.undelivered,
    late_fees: @late_fees - earlier.late_fees,
  }
}

pub fn to_date(office: Office) -> Costs {
  var costs = Costs {}
  for id, order in office.books.orders {
    for at in 0..order.entries.size {
      place = Place { order: id, entry: at }
      costs.missed += missed_discount(office, place)
      costs.overpriced += paid_above_order(office, place)
      costs.late_fees += late_fees(office, place)
    }

    for item, line in order.lines {
      delivered = office.deals[id].deliveries.sum(delivery => delivery.units[item])
      bought = min(order.used(item), delivered)
      costs.undelivered += (order.paid(item) - bought) * line.price
    }
  }

  costs
}

// A discount is missed as soon as its last day ends with the invoice still on hold.
pub fn missed_discount(office: Office, place: Place) -> Int {
  spec entry = office.books.entry(place)
  spec supplier = office.deals[place.order].supplier
  spec held_until = entry.settlement?.day else office.today
  claim result
    == if held_until - entry.invoice.arrived_on <= supplier.days
        or is_copy(office.books.orders[place.order].entries, place.entry) {
          0
        } else {
          entry.invoice.amount() * supplier.discount / 100
        }

  offer = holds.offer_on(office, place)
  offer.cents - offer.left_on(office.books.entry(place).settlement?.day else office.today)
}

// A fee that was charged before the quarter opened isn't its cost, so it gains nothing when a
// correction shrinks that fee.
pub fn late_fees(office: Office, place: Place) -> Int {
  claim if office.today >= 0 { result >= 0 }

  order = office.books.orders[place.order]
  fees.charged_before(order, place.entry, office.today) - fees.charged_before(order, place.entry, 0)
}

pub fn paid_above_order(office: Office, place: Place) -> Int {
  settled = office.books.entry(place).settlement else return 0
  var cents = 0
  for item, paid in settled.payments {
    agreed = office.books.orders[place.order].lines[item].price
    cents += paid.line.units * max(0, paid.line.price - agreed)
  }

  cents
}
