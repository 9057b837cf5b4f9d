// What the mail and the clerks do in a day, without the team leader. Only claims use this file.
import ../rules/order { Order }
import ../rules/papers { Authority, Day, Entry, Receipt }
import ../rules/tolerances { Tolerances }
import ./office { Office }

// Her settings stay as they are, and each order changes only as `is_routine_for` allows.
pub spec fn is_routine(was: Office, now: Office) -> Bool {
  keeps_settings(was, now)
    and now.today == was.today
    and every id, order in was.books.orders {
      is_routine_for(order, now.books.orders[id], was.books.tolerances, was.today)
    }
    and if is_truthful(was) { is_truthful(now) }
}

pub spec fn keeps_settings(was: Office, now: Office) -> Bool {
  now.deals == was.deals
    and now.books.orders.size == was.books.orders.size
    and now.books.tolerances == was.books.tolerances
    and now.patience == was.patience
    and now.desks == was.desks
    and now.statement_clerk == was.statement_clerk
}

// Each order is its deal's, each invoice was really sent, and each receipt is for just the units of
// a delivery that has been made.
pub spec fn is_truthful(office: Office) -> Bool {
  office.books.orders.size == office.deals.size and every id, order in office.books.orders {
    deal = office.deals[id]
    order.lines == deal.lines
      and every entry in order.entries {
        deal.invoices.has(entry.invoice) and entry.invoice.arrived_on <= office.today
      }
      and every receipt in order.receipts {
        receipt.delivered_on <= office.today and any delivery in deal.deliveries {
          delivery.day == receipt.delivered_on and delivery.units == receipt.units
        }
      }
  }
}

// No paper is taken back or altered, and nor is a settlement. What's new is dated today.
spec fn is_routine_for(was: Order, now: Order, limits: Tolerances, today: Day) -> Bool {
  (now.filed_on == was.filed_on or (was.filed_on is none and now.filed_on == today))
    and now.receipts.size >= was.receipts.size
    and every at, receipt in now.receipts {
      if at < was.receipts.size {
        receipt == was.receipts[at]
      } else {
        receipt.reported_on == today
      }
    }
    and now.entries.size >= was.entries.size
    and every at, entry in now.entries {
      if at < was.entries.size {
        entry == was.entries[at]
          or (was.entries[at].is_held()
            and entry.invoice == was.entries[at].invoice
            and is_settled_routinely(entry, limits, today))
      } else {
        entry.invoice.arrived_on == today
          and (entry.is_held() or is_settled_routinely(entry, limits, today))
      }
    }
}

// It cleared under the tolerances in force, or a clerk had it corrected or canceled.
spec fn is_settled_routinely(entry: Entry, limits: Tolerances, today: Day) -> Bool {
  entry.was_settled(Authority.automatic(limits), today)
    or entry.was_settled(Authority.person(:pay_what_matches), today)
    or entry.was_settled(Authority.person(:cancel), today)
}

// Every paper that's due today is on the books. `is_truthful` says that each deal has its order.
pub spec fn has_todays_mail(office: Office, id: Int) -> Bool {
  deal = office.deals.get(id) else return true
  has_mail_up_to(office, id, deal.deliveries.size, deal.invoices.size)
}

// The same, for just so many of the deal's deliveries and invoices.
pub spec fn has_mail_up_to(office: Office, id: Int, deliveries: Int, invoices: Int) -> Bool {
  deal = office.deals.get(id) else return true
  order = office.books.orders.get(id) else return true
  (deal.filed_on != office.today or order.filed_on is not none)
    and every part, delivery in deal.deliveries {
      part >= deliveries or delivery.reported_on != office.today or order.has_receipt(delivery.day)
    }
    and every at, invoice in deal.invoices {
      at >= invoices
        or invoice.arrived_on != office.today
        or any entry in order.entries { entry.invoice == invoice }
    }
}
