// Why an invoice is on hold, going only by the papers that the office has.
import ./order { Order, is_copy }
import ./papers { Day }
import ./tolerances { Tolerances, Units }

pub table Cause | label: Str          | is_waiting: Bool {
  no_order      | "No order yet"      | true
  no_receipt    | "No receipt yet"    | true
  price         | "Price too high"    | false
  short         | "Short delivery"    | false
  beyond_order  | "More than ordered" | false
  copy          | "Billed twice"      | false
}

// These four are worded apart from the code below and from `Tolerances`, so as to check them.
spec fn is_too_dear(order: Order, at: Int, item: Int, limits: Tolerances) -> Bool {
  require 0 <= at < order.entries.size and 0 <= item < order.lines.size

  billed = order.entries[at].invoice.lines[item]
  billed.units > 0 and billed.price * 1000 > order.lines[item].price * (1000 + limits.price)
}

// Too few units would be left for this line, even if the whole order were received.
spec fn is_beyond_order(order: Order, at: Int, item: Int, limits: Tolerances) -> Bool {
  require 0 <= at < order.entries.size and 0 <= item < order.lines.size

  left = order.lines[item].units - order.entries.sum(entry => entry.used_units(item))
  max(0, left) * 1000 < order.entries[at].invoice.lines[item].units * (1000 - limits.quantity)
}

// The delivery that `other` bills for has no receipt, and `other` is this invoice or has used up
// units.
spec fn waits_on(order: Order, at: Int, other: Int) -> Bool {
  require 0 <= other < order.entries.size

  entry = order.entries[other]
  took_units = entry.settlement is some(settled)
    and not is_copy(order.entries, other)
    and any paid in settled.payments { paid.line.units > 0 }
  (other == at or took_units)
    and every receipt in order.receipts { receipt.delivered_on != entry.invoice.delivered_on }
}

// Too few units would be left for this line, even if each receipt that it waits on came in full.
spec fn stays_short(order: Order, at: Int, item: Int, limits: Tolerances) -> Bool {
  require 0 <= at < order.entries.size and 0 <= item < order.lines.size

  invoice = order.entries[at].invoice
  billed = invoice.lines[item].units
  received = order.receipts.sum(receipt => receipt.units_of(item))
  own = if order.has_receipt(invoice.delivered_on) { 0 } else { billed }

  // What was paid ahead is made good by its own receipt, and the rest is gone.
  gone = order.entries.sum(entry => {
    if order.has_receipt(entry.invoice.delivered_on) { entry.used_units(item) } else { 0 }
  })

  max(0, received + own - gone) * 1000 < billed * (1000 - limits.quantity)
}

// A fault that no paper could mend is named ahead of a missing receipt, since waiting is no use.
pub fn cause_of(order: Order, at: Int, limits: Tolerances) -> Cause {
  claim (result == :copy) == is_copy(order.entries, at)
  claim (result == :no_order) == (order.filed_on is none and not is_copy(order.entries, at))
  claim if result == :price {
    any item in 0..order.lines.size { is_too_dear(order, at, item, limits) }
  }

  claim if result == :beyond_order {
    any item in 0..order.lines.size { is_beyond_order(order, at, item, limits) }
  }

  claim if result is :no_receipt | :short {
    every item in 0..order.lines.size {
      not is_too_dear(order, at, item, limits) and not is_beyond_order(order, at, item, limits)
    }
  }

  // It's left to wait just when a receipt is missing, and the missing ones could be enough.
  claim if result is :no_receipt | :short {
    is_missing = any other in 0..order.entries.size { waits_on(order, at, other) }
    is_hopeless = any item in 0..order.lines.size { stays_short(order, at, item, limits) }
    (result == :no_receipt) == (is_missing and not is_hopeless)
  }

  if order.is_copy_at(at) { return :copy }
  if order.filed_on is none { return :no_order }

  for item, billed in order.entries[at].invoice.lines {
    agreed = order.lines[item]
    if not limits.allows_price(billed, agreed.price) { return :price }
    unpaid = max(0, agreed.units - order.used(item))
    if not limits.allows_quantity(billed, unpaid) { return :beyond_order }
  }

  if unreported_delivery(order, at) is none { return :short }
  for item, billed in order.entries[at].invoice.lines {
    if not limits.allows_quantity(billed, hoped_for(order, at, item)) { return :short }
  }

  :no_receipt
}

// The units that this line would have if its own receipt came in full, and those of the invoices
// that were paid ahead. An invoice that was paid though it was short leaves it fewer.
fn hoped_for(order: Order, at: Int, item: Int) -> Units {
  invoice = order.entries[at].invoice
  own = if order.has_receipt(invoice.delivered_on) { 0 } else { invoice.lines[item].units }
  paid_ahead = order.entries.sum(entry => {
    if order.has_receipt(entry.invoice.delivered_on) { 0 } else { entry.used_units(item) }
  })

  max(0, order.received(item) + own + paid_ahead - order.used(item))
}

// The day of the earliest delivery whose receipt this invoice needs. That may be another invoice's
// delivery, if that one was paid ahead of its receipt and has taken this one's units.
pub fn unreported_delivery(order: Order, at: Int) -> Day? {
  claim every other, entry in order.entries {
    if waits_on(order, at, other) { result is some(day) and day <= entry.invoice.delivered_on }
  }

  claim if result is some(day) {
    any other, entry in order.entries {
      waits_on(order, at, other) and entry.invoice.delivered_on == day
    }
  }

  var days = List<Day>()
  for other, entry in order.entries {
    invariant every done in 0..other {
      if waits_on(order, at, done) { days.has(order.entries[done].invoice.delivered_on) }
    }

    day = entry.invoice.delivered_on
    took_units = entry.settlement is some(done)
      and not done.is_for_copy
      and done.payments.any(paid => paid.line.units > 0)
    if (other == at or took_units) and not order.has_receipt(day) { days.push(day) }
  }

  days.min()
}

// The earliest invoice that's on hold ahead of this one, and so may take a receipt's units first.
pub fn held_ahead(order: Order, at: Int) -> Int? {
  require 0 <= at < order.entries.size

  // The harm: she's never told that a copy, a settled invoice or a later one is in the way.
  claim if result is some(named) {
    0 <= named < at and order.entries[named].is_held() and not is_copy(order.entries, named)
  }

  claim every passed in 0..(result else at) {
    not order.entries[passed].is_held() or is_copy(order.entries, passed)
  }

  for earlier in 0..at {
    if order.entries[earlier].is_held() and not order.is_copy_at(earlier) { return earlier }
  }

  none
}
