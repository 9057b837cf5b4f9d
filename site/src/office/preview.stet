// What a decision would pay. Paying can't be undone, so the team leader sees this first. Each is
// tried on a copy of the office, since one hold may take the units that another would need.
import ../rules/fees
import ../rules/tolerances { Tolerances }
import ../world/cast { Supplier }
import ./costs
import ./holds
import ./office { Office }
import ./prices

// The holds that would be paid. The sums are in cents, and `unsupported` is for units with no
// receipt, at their orders' prices.
pub data Release {
  count: Int = 0,
  overdue: Int = 0,
  billed: Int = 0,
  discounts: Int = 0,
  overpriced: Int = 0,
  unsupported: Int = 0,
}

pub fn of_tolerances(office: Office, limits: Tolerances) -> Release {
  var trial = office
  trial.books.set_tolerances(limits, trial.today)
  add_up(office, trial)
}

pub fn of_prices(office: Office, supplier: Supplier) -> Release {
  var trial = office
  prices.accept(edit trial, supplier)
  add_up(office, trial)
}

// Adds up the office's holds that the trial has settled.
fn add_up(office: Office, trial: Office) -> Release {
  var released = Release {}
  for place in office.books.holds() {
    settled = trial.books.entry(place).settlement else continue
    order = office.books.orders[place.order]
    released.count += 1
    if fees.is_overdue(order, place.entry, office.today) { released.overdue += 1 }
    released.billed += office.books.entry(place).invoice.amount()
    released.discounts += holds.offer_on(office, place).left_on(office.today)
    released.overpriced += costs.paid_above_order(trial, place)
    for item, paid in settled.payments {
      released.unsupported += (paid.line.units - paid.supported) * order.lines[item].price
    }
  }

  released
}
