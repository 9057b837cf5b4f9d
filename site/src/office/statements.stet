// Whom a statement call goes to, and which of their holds it takes.
import ../world/cast { Supplier }
import ./holds { Hold }
import ./office { Office }

// That's besides the copies that it cancels.
pub const holds_a_call = 3

// The supplier with the most billed on holds that are overdue and need a call.
pub fn supplier_to_call(office: Office, held: [Hold]) -> Supplier? {
  claim (result is none) == every hold in held { not (hold.is_overdue and hold.needs_call) }
  claim if result is some(chosen) {
    held.any(hold => is_for(office, hold, chosen)) and every other: Supplier {
      most = overdue_sum(office, held, chosen)
      theirs = overdue_sum(office, held, other)
      not held.any(hold => is_for(office, hold, other))
        or theirs < most
        or (theirs == most and chosen.label <= other.label)
    }
  }

  owed = Supplier.all.filter(supplier => held.any(hold => is_for(office, hold, supplier)))
  owed.min_by(supplier => (-overdue_sum(office, held, supplier), supplier.label))
}

// The oldest of this supplier's holds that are overdue and need a call.
pub fn next_hold(office: Office, held: [Hold], supplier: Supplier) -> Hold? {
  claim (result is none) == every hold in held { not is_for(office, hold, supplier) }
  claim if result is some(chosen) {
    held.has(chosen) and is_for(office, chosen, supplier) and every other in held {
      mine = office.books.entry(chosen.place).invoice.arrived_on
      theirs = office.books.entry(other.place).invoice.arrived_on
      not is_for(office, other, supplier)
        or mine < theirs
        or (mine == theirs and chosen.number <= other.number)
    }
  }

  theirs = held.filter(hold => is_for(office, hold, supplier))
  theirs.min_by(hold => (office.books.entry(hold.place).invoice.arrived_on, hold.number))
}

pub fn next_copy(office: Office, held: [Hold], supplier: Supplier) -> Hold? {
  held.first_where(
    hold => hold.cause == :duplicate and office.deals[hold.place.order].supplier == supplier
  )
}

fn is_for(office: Office, hold: Hold, supplier: Supplier) -> Bool {
  claim result
    == (hold.is_overdue and hold.needs_call and office.deals[hold.place.order].supplier == supplier)

  hold.is_overdue and hold.needs_call and office.deals[hold.place.order].supplier == supplier
}

fn overdue_sum(office: Office, held: [Hold], supplier: Supplier) -> Int {
  claim result == held.filter(hold => is_for(office, hold, supplier)).sum(hold => hold.amount)

  held.sum(hold => if is_for(office, hold, supplier) { hold.amount } else { 0 })
}
