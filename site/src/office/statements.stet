// A statement call: whom it goes to, and which of their holds it takes. calls.stet says when.
import ../rules/ledger { Place }
import ../rules/order { is_copy }
import ../world/cast { Supplier }
import ./holds { Hold }
import ./inquiries { inquire, investigate }
import ./office { Inquiry, Office, Topic }
import ./routine { is_routine }

// That's besides the copies that it cancels.
const holds_a_call = 3

// Returns none, and does nothing, if there's no supplier to call.
pub fn make_call(edit office: Office, held: [Hold]) -> Topic? {
  supplier = try supplier_to_call(office, held)
  Topic.statement(supplier, go_through_statement(edit office, supplier))
}

// The holds are assessed again after each inquiry, since it may clear others, or leave its own.
fn go_through_statement(edit office: Office, supplier: Supplier) -> List<Inquiry> {
  claim is_routine(old office, office) and office.calls == old office.calls

  // Each hold is as it's assessed at that moment.
  claim before investigate(asking, hold) {
    asking.books.is_held(hold.place) and hold == holds.assess(asking, hold.place)
  }

  // It takes only this supplier's overdue holds that need a call, and its copies.
  claim before investigate(asking, hold) {
    asking.deals[hold.place.order].supplier == supplier
      and hold.needs_call
      and (hold.is_overdue or hold.cause == :copy)
  }

  claim every place: Place {
    if office.books.is_held(place) and office.deals[place.order].supplier == supplier {
      not is_copy(office.books.orders[place.order].entries, place.entry)
    }
  }

  var made = List<Inquiry>()
  for _ in 0..holds_a_call {
    hold = next_hold(office, holds.all(office), supplier) else break
    made.push(inquire(edit office, hold))
  }

  while next_copy(office, holds.all(office), supplier) is some(hold) {
    made.push(inquire(edit office, hold))
  }

  made
}

// The supplier with the most billed on holds that are overdue and need a call.
fn supplier_to_call(office: Office, held: [Hold]) -> Supplier? {
  claim (result is none) == every hold in held { not (hold.is_overdue and hold.needs_call) }
  claim if result is some(chosen) {
    held.any(hold => is_for(office, hold, chosen)) and every other: Supplier {
      most = overdue_sum(office, held, chosen)
      theirs = overdue_sum(office, held, other)
      not held.any(hold => is_for(office, hold, other))
        or theirs < most
        or (theirs == most and chosen.label <= other.label)
    }
  }

  owed = Supplier.all.filter(supplier => held.any(hold => is_for(office, hold, supplier)))
  owed.min_by(supplier => (-overdue_sum(office, held, supplier), supplier.label))
}

// The oldest of this supplier's holds that are overdue and need a call.
fn next_hold(office: Office, held: [Hold], supplier: Supplier) -> Hold? {
  claim (result is none) == every hold in held { not is_for(office, hold, supplier) }
  claim if result is some(chosen) {
    held.has(chosen) and is_for(office, chosen, supplier) and every other in held {
      mine = office.books.entry(chosen.place).invoice.arrived_on
      theirs = office.books.entry(other.place).invoice.arrived_on
      not is_for(office, other, supplier)
        or mine < theirs
        or (mine == theirs and chosen.number <= other.number)
    }
  }

  theirs = held.filter(hold => is_for(office, hold, supplier))
  theirs.min_by(hold => (office.books.entry(hold.place).invoice.arrived_on, hold.number))
}

fn next_copy(office: Office, held: [Hold], supplier: Supplier) -> Hold? {
  held.first_where(
    hold => hold.cause == :copy and office.deals[hold.place.order].supplier == supplier
  )
}

fn is_for(office: Office, hold: Hold, supplier: Supplier) -> Bool {
  claim result
    == (hold.is_overdue and hold.needs_call and office.deals[hold.place.order].supplier == supplier)

  hold.is_overdue and hold.needs_call and office.deals[hold.place.order].supplier == supplier
}

fn overdue_sum(office: Office, held: [Hold], supplier: Supplier) -> Int {
  claim result == held.filter(hold => is_for(office, hold, supplier)).sum(hold => hold.amount)

  held.sum(hold => if is_for(office, hold, supplier) { hold.amount } else { 0 })
}
