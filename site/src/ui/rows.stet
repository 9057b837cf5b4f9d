// The rows of the invoice tables. A column sorts by its field, so dates and sums stay numbers.
import fields
import ../office/calls
import ../office/costs
import ../office/holds { Hold }
import ../office/office { Office }
import ../office/payouts
import ../rules/ledger { Place }
import ../rules/papers { Day }
import ./words

pub data HoldRow {
  order: Int,
  entry: Int,
  invoice: Text,
  supplier: Text,
  site: Text,
  cause: Text,
  clerk: Text,
  amount: Int,
  discount: Int,
  last_day: Day,
  due_on: Day?,
  chance: Int?,
  expected_on: Day?,
  is_urgent: Bool,
  is_overdue: Bool,
  is_cutting_it_fine: Bool,
}

pub HoldRow is fields.Fields

pub data SettledRow {
  order: Int,
  entry: Int,
  invoice: Text,
  supplier: Text,
  outcome: Text,
  day: Day,
  days_held: Int,
  paid: Int,
  earned: Int,
  missed: Int,
  overpriced: Int,
  late_fees: Int,
}

pub SettledRow is fields.Fields

// These are in the order that the clerks will take them.
pub fn needing_calls(office: Office, held: [Hold]) -> List<HoldRow> {
  calls.queue(office, held).filter(hold => hold.needs_call).map(hold => hold_row(office, hold))
}

pub fn likely_to_clear(office: Office, held: [Hold]) -> List<HoldRow> {
  likely = held.filter(hold => not hold.needs_call)
  likely.sorted_by(hold => hold.offer.last_day).map(hold => hold_row(office, hold))
}

fn hold_row(office: Office, hold: Hold) -> HoldRow {
  HoldRow {
    order: hold.place.order,
    entry: hold.place.entry,
    invoice: words.invoice_number(hold.number),
    supplier: office.deals[hold.place.order].supplier.label,
    site: hold.site.label,
    cause: hold.cause.label,
    clerk: office.clerk_for(hold.site).label,
    amount: hold.amount,
    discount: hold.offer.left_on(office.today),
    last_day: hold.offer.last_day,
    due_on: hold.due_on,
    chance: hold.forecast?.chance,
    expected_on: hold.forecast?.expected_on,
    is_urgent: office.urgent.has(hold.place),
    is_overdue: hold.is_overdue,
    is_cutting_it_fine: hold.is_cutting_it_fine(office.today),
  }
}

// The invoices that were settled this quarter, the latest first.
pub fn settled(office: Office) -> List<SettledRow> {
  places = office.books.places_where(entry => entry.settlement is some(done) and done.day >= 0)
  places.map(place => settled_row(office, place)).sorted_by(row => -row.day)
}

fn settled_row(office: Office, place: Place) -> SettledRow {
  entry = office.books.entry(place)
  done = entry.settlement else panic("the invoice is still on hold")
  payout = payouts.payout_on(office, place) else panic("a settled invoice has a payout")
  SettledRow {
    order: place.order,
    entry: place.entry,
    invoice: words.invoice_number(entry.invoice.number),
    supplier: office.deals[place.order].supplier.label,
    outcome: words.outcome(done.authority),
    day: done.day,
    days_held: done.day - entry.invoice.arrived_on,
    paid: payout.paid,
    earned: payout.earned,
    missed: costs.missed_discount(office, place),
    overpriced: costs.paid_above_order(office, place),
    late_fees: payout.late_fees,
  }
}
