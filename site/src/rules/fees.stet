// When an invoice is due, and what its supplier charges for paying it late.
import ./order { Order, is_copy }
import ./papers { Day }

const days_to_pay = 20
const days_between_fees = 5
const fee_permille = 5

// `count` fees of `each` cents. The next is charged if the invoice is on hold when `next_on` ends.
pub data Fees { count: Size, each: Int, next_on: Day }

// Nothing is owed on a copy, so it's never due.
pub fn due_on(order: Order, at: Int) -> Day? {
  claim (result is none) == is_copy(order.entries, at)
  claim if result is some(day) { day == order.entries[at].invoice.arrived_on + 20 }

  if order.is_copy_at(at) { none } else { order.entries[at].invoice.arrived_on + days_to_pay }
}

pub fn is_overdue(order: Order, at: Int, today: Day) -> Bool {
  spec entry = order.entries[at]
  claim result
    == (entry.is_held()
      and not is_copy(order.entries, at)
      and today - entry.invoice.arrived_on > 20)

  order.entries[at].is_held() and due_on(order, at) is some(due) and due < today
}

// The fees that were charged before the morning of `day`, as they're now worked out.
pub fn schedule(order: Order, at: Int, day: Day) -> Fees? {
  spec entry = order.entries[at]
  claim (result is none) == is_copy(order.entries, at)

  // There's one for each of the due day and every fifth day after it that ended with it on hold.
  claim if result is some(fees) {
    held_until = min(day, entry.settlement?.day else day)
    fees.next_on == entry.invoice.arrived_on + 20 + 5 * fees.count
      and held_until <= fees.next_on
      and (fees.count == 0 or fees.next_on - 5 < held_until)
  }

  claim if result is some(fees) {
    owed = if entry.settlement is some(done) { done.amount() } else { entry.invoice.amount() }
    fees.each * 200 <= owed < (fees.each + 1) * 200
  }

  due = try due_on(order, at)
  settlement = order.entries[at].settlement
  days_late = max(0, min(day, settlement?.day else day) - due)
  count = days_late.ceil_div(days_between_fees)
  sum = settlement?.amount() else order.entries[at].invoice.amount()
  Fees { count, each: sum * fee_permille / 1000, next_on: due + count * days_between_fees }
}

// What those fees come to, in cents.
pub fn charged_before(order: Order, at: Int, day: Day) -> Int {
  claim result == if schedule(order, at, day) is some(fees) { fees.count * fees.each } else { 0 }

  // The harms: a fee is never a credit, and there's none on a copy, on an invoice that's settled by
  // its due day, or on a hold that isn't overdue.
  spec entry = order.entries[at]
  claim result >= 0
  claim if is_copy(order.entries, at) { result == 0 }
  claim if entry.settlement is some(done) and done.day - entry.invoice.arrived_on <= 20 {
    result == 0
  }

  claim if entry.is_held() and not is_overdue(order, at, day) { result == 0 }

  fees = schedule(order, at, day) else return 0
  fees.count * fees.each
}

// The harm: however long she plays on, no fee is charged after an invoice is settled.
pub proof fn fees_stop_at_settlement(order: Order, at: Int, later: Day) {
  require 0 <= at < order.entries.size
  claim if order.entries[at].settlement is some(done) and done.day <= later {
    charged_before(order, at, later) == charged_before(order, at, done.day)
  }
}
