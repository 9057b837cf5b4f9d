// What's owed to each supplier on its holds, by how long that has been overdue.
import ../world/cast { Supplier }
import ./costs
import ./holds { Hold }
import ./office { Office }

// The sums are in cents. The first four are billed on holds, by days past the due day, and leave
// out copies. `late_fees` are the quarter's, on settled invoices too.
pub data Backlog { not_overdue: Int, up_to_10: Int, up_to_20: Int, over_20: Int, late_fees: Int }

// With no supplier, it's for all of them.
pub fn owed_to(supplier: Supplier?, office: Office, held: [Hold]) -> Backlog {
  theirs = held.filter(hold => is_from(supplier, office, hold.place.order))
  invoices =
    office.books.places_where(_ => true).filter(place => is_from(supplier, office, place.order))
  Backlog {
    not_overdue: billed_where(theirs, office.today, days => days <= 0),
    up_to_10: billed_where(theirs, office.today, days => 0 < days <= 10),
    up_to_20: billed_where(theirs, office.today, days => 10 < days <= 20),
    over_20: billed_where(theirs, office.today, days => days > 20),
    late_fees: invoices.sum(place => costs.late_fees(office, place)),
  }
}

fn is_from(supplier: Supplier?, office: Office, id: Int) -> Bool {
  supplier is none or supplier == office.deals[id].supplier
}

fn billed_where(held: [Hold], today: Int, is_this_late: fn(Int) -> Bool) -> Int {
  held.sum(hold => if hold.due_on is some(due) and is_this_late(today - due) {
    hold.amount
  } else {
    0
  })
}
