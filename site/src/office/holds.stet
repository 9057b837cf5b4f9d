// Separates the holds that are likely to clear alone from those that need a call.
import ../rules/fees
import ../rules/lag { Percent }
import ../rules/ledger { Place }
import ../rules/order { is_copy }
import ../rules/papers { Day }
import ../rules/triage { Cause }
import ../world/cast { Site }
import ./office { Office }

// The discount on an invoice, which is earned by settling it on or before `last_day`.
pub data Offer { cents: Int, last_day: Day }

// `waited` counts from the delivery, or for a missing order, from the day that it was placed.
pub data Forecast { waited: Int, chance: Percent, expected_on: Day? }

// `site` is who there is to call. A hold that no paper could mend has no forecast, and a copy has
// no due day.
pub data Hold {
  place: Place,
  key number: Int,
  amount: Int,
  offer: Offer,
  due_on: Day?,
  is_overdue: Bool,
  site: Site,
  cause: Cause,
  forecast: Forecast?,
  needs_call: Bool,
}

pub fn all(office: Office) -> List<Hold> {
  claim result.map(hold => hold.place) == office.books.holds()
  claim every hold in result { hold == assess(office, hold.place) }

  office.books.holds().map(place => assess(office, place))
}

pub fn assess(office: Office, place: Place) -> Hold {
  // No hold is left to wait unless it's waiting for a paper, which is likely enough to come.
  claim result.needs_call or result.cause.is_waiting
  claim result.needs_call == not (result.forecast is some(seen) and seen.chance >= office.patience)
  claim (result.cause == :copy) == is_copy(office.books.orders[place.order].entries, place.entry)

  // The forecast goes by the site that owes the paper, and by how long that has been missing.
  spec papers = office.books.orders[place.order]
  spec deal = office.deals[place.order]
  claim result.place == place
    and result.cause == triage.cause_of(papers, place.entry, office.books.tolerances)
  claim result.site == if result.cause == :no_order { Site.purchasing } else { deal.warehouse }
  claim result.due_on == fees.due_on(papers, place.entry)
    and result.is_overdue == fees.is_overdue(papers, place.entry, office.today)
  claim (result.forecast is not none) == result.cause.is_waiting
  claim if result.forecast is some(seen) {
    since = if result.cause == :no_order {
      some(deal.placed_on)
    } else {
      triage.unreported_delivery(papers, place.entry)
    }

    since is some(day)
      and seen.waited == office.today - day
      and seen.chance == office.lags[Int(result.site)].chance(seen.waited)
  }

  invoice = office.books.entry(place).invoice
  order = office.books.orders[place.order]
  cause = triage.cause_of(order, place.entry, office.books.tolerances)
  site = if cause == :no_order { Site.purchasing } else { office.deals[place.order].warehouse }
  forecast = waiting_since(office, place, cause).map(since => forecast_for(office, site, since))
  Hold {
    place,
    number: invoice.number,
    amount: invoice.amount(),
    offer: offer_on(office, place),
    due_on: fees.due_on(order, place.entry),
    is_overdue: fees.is_overdue(order, place.entry, office.today),
    site,
    cause,
    forecast,
    needs_call: (forecast?.chance else 0) < office.patience,
  }
}

// What's at stake on an invoice, or was missed, is a share of the sum billed.
pub fn offer_on(office: Office, place: Place) -> Offer {
  offer_for(office, place, office.books.entry(place).invoice.amount())
}

// The discount for settling an invoice for `sum`. Nothing is owed on a second copy, so it has none.
pub fn offer_for(office: Office, place: Place, sum: Int) -> Offer {
  supplier = office.deals[place.order].supplier
  invoice = office.books.entry(place).invoice
  is_owed = not office.books.orders[place.order].is_copy_at(place.entry)
  cents = if is_owed { sum * supplier.discount / 100 } else { 0 }
  Offer { cents, last_day: invoice.arrived_on + supplier.days }
}

pub fn Offer.left_on(self, day: Day) -> Int {
  if day <= @last_day { @cents } else { 0 }
}

// The paper will probably come by itself, but too late for the discount.
pub fn Hold.is_cutting_it_fine(self, today: Day) -> Bool {
  @offer.left_on(today) > 0 and @forecast?.expected_on is some(day) and day > @offer.last_day
}

// An invoice quotes its order's date, so that's known even when the order is missing.
fn waiting_since(office: Office, place: Place, cause: Cause) -> Day? {
  match cause {
    :no_order => office.deals[place.order].placed_on
    :no_receipt => triage.unreported_delivery(office.books.orders[place.order], place.entry)
    else => none
  }
}

fn forecast_for(office: Office, site: Site, since: Day) -> Forecast {
  learned = office.lag(site)
  waited = office.today - since
  expected_on = learned.expected(waited).map(days => since + days)
  Forecast { waited, chance: learned.chance(waited), expected_on }
}
