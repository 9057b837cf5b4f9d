// What's really paid for an invoice, once its discount is taken off and its late fees are added.
import ../rules/fees
import ../rules/ledger { Place }
import ../rules/order { is_copy }
import ../rules/papers { Day }
import ./costs
import ./holds
import ./office { Office }

// The sums are in cents. `earned` is the discount, which is a share of the `settled` sum.
pub data Payout { day: Day, settled: Int, earned: Int, late_fees: Int, paid: Int }

// An invoice that's on hold has no payout.
pub fn payout_on(office: Office, place: Place) -> Payout? {
  spec entry = office.books.entry(place)
  spec supplier = office.deals[place.order].supplier
  claim (result is none) == entry.is_held()
  claim if result is some(payout) and entry.settlement is some(done) {
    is_in_time = done.day - entry.invoice.arrived_on <= supplier.days
      and not is_copy(office.books.orders[place.order].entries, place.entry)
    share = payout.settled * supplier.discount
    payout.day == done.day
      and payout.settled == done.amount()
      and payout.late_fees
        == fees.charged_before(office.books.orders[place.order], place.entry, done.day)
      and if is_in_time {
        payout.earned * 100 <= share < (payout.earned + 1) * 100
      } else {
        payout.earned == 0
      }
  }

  // The harms: no cent goes astray, a discount never adds to the sum or exceeds it, and none is
  // both earned and missed. No invoice is both early enough for a discount and charged as late.
  claim if result is some(payout) {
    payout.paid + payout.earned == payout.settled + payout.late_fees
  }

  claim if result is some(payout) { 0 <= payout.paid - payout.late_fees <= payout.settled }
  claim if result is some(payout) { payout.earned == 0 or payout.late_fees == 0 }
  claim if result is some(payout) {
    payout.earned == 0 or costs.missed_discount(office, place) == 0
  }

  settlement = try office.books.entry(place).settlement
  settled = settlement.amount()
  earned = holds.offer_for(office, place, settled).left_on(settlement.day)
  late_fees = fees.charged_before(office.books.orders[place.order], place.entry, settlement.day)
  Payout { day: settlement.day, settled, earned, late_fees, paid: settled - earned + late_fees }
}
