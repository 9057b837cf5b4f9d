// What a change of tolerances would do to today's holds. Paying can't be undone, so the team leader
// sees this first.
import ../rules/tolerances { Tolerances }
import ./costs
import ./holds
import ./office { Office }

// The sums are in cents. `unsupported` is for units with no receipt, at their orders' prices.
pub data Release {
  count: Int = 0,
  overdue: Int = 0,
  discounts: Int = 0,
  overpriced: Int = 0,
  unsupported: Int = 0,
}

pub fn release(take trial: Office, limits: Tolerances) -> Release {
  held = holds.all(trial)
  trial.books.set_tolerances(limits, trial.today)

  var released = Release {}
  for hold in held {
    place = hold.place
    settled = trial.books.entry(place).settlement else continue
    released.count += 1
    if hold.is_overdue { released.overdue += 1 }
    released.discounts += holds.offer_on(trial, place).left_on(trial.today)
    released.overpriced += costs.paid_above_order(trial, place)
    for item, paid in settled.payments {
      agreed = trial.books.orders[place.order].lines[item].price
      released.unsupported += (paid.line.units - paid.supported) * agreed
    }
  }

  released
}
