// Why an invoice is on hold, going only by the papers that the office has.
import ./order { Order, is_copy }
import ./papers { Day }
import ./tolerances { Tolerances }

pub table Cause | label: Str          | is_waiting: Bool {
  no_order      | "No order yet"      | true
  no_receipt    | "No receipt yet"    | true
  price         | "Price too high"    | false
  short         | "Short delivery"    | false
  beyond_order  | "More than ordered" | false
  duplicate     | "Billed twice"      | false
}

// A fault that no paper could mend is named ahead of a missing receipt, since waiting is no use.
pub fn cause_of(order: Order, at: Int, limits: Tolerances) -> Cause {
  claim (result == :duplicate) == is_copy(order.entries, at)
  claim if result == :no_receipt {
    every item, billed in order.entries[at].invoice.lines {
      limits.allows_price(billed, order.lines[item].price)
    }
  }

  if order.is_duplicate(at) { return :duplicate }
  if order.filed_on is none { return :no_order }

  for item, billed in order.entries[at].invoice.lines {
    agreed = order.lines[item]
    if not limits.allows_price(billed, agreed.price) { return :price }
    unpaid = max(0, agreed.units - order.paid(item))
    if not limits.allows_quantity(billed, unpaid) { return :beyond_order }
  }

  if unreported_delivery(order, at) is none { :short } else { :no_receipt }
}

// The day of the earliest delivery whose receipt this invoice needs. That may be another invoice's
// delivery, if that one was paid ahead of its receipt and has taken this one's units.
pub fn unreported_delivery(order: Order, at: Int) -> Day? {
  var days = List<Day>()
  for other, entry in order.entries {
    day = entry.invoice.delivered_on
    was_paid = (entry.settlement?.amount() else 0) > 0
    if (other == at or was_paid) and not order.has_receipt(day) { days.push(day) }
  }

  days.min()
}
