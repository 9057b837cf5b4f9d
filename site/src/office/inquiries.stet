// What comes of asking about one hold, in an ordinary call or in a statement call.
import ../rules/ledger { Ledger, Place }
import ../rules/order { is_copy }
import ./holds { Hold }
import ./office { Finding, Inquiry, Office }
import ./routine { is_routine }

pub fn inquire(edit office: Office, hold: Hold) -> Inquiry {
  proved require office.books.is_held(hold.place)
  proved require (hold.cause == :copy)
    == is_copy(office.books.orders[hold.place.order].entries, hold.place.entry)
  claim is_routine(old office, office) and office.calls == old office.calls

  finding = investigate(edit office, hold)
  office.urgent.retain(place => place != hold.place)
  Inquiry { place: hold.place, finding }
}

pub fn investigate(edit office: Office, hold: Hold) -> Finding {
  proved require office.books.is_held(hold.place)
  proved require (hold.cause == :copy)
    == is_copy(office.books.orders[hold.place.order].entries, hold.place.entry)
  claim is_routine(old office, office)

  // A call cancels a copy, and no other invoice.
  claim before Ledger.rule(_, place, ruling) {
    place == hold.place and (ruling == :cancel) == (hold.cause == :copy)
  }

  claim if hold.cause == :copy {
    office.books.entry(hold.place).was_settled(:person(:cancel), office.today)
  }

  // No call is wasted. It gets the order on file if that's missing, and otherwise it ends the hold.
  claim if hold.cause == :no_order {
    office.books.orders[hold.place.order].filed_on is not none
  } else {
    not office.books.is_held(hold.place)
  }

  // The harm: no supplier is paid short for goods that were delivered, but not yet reported.
  claim before Ledger.rule(books, place, ruling) {
    ruling != :pay_what_matches or has_every_receipt(Office { ..old office, books }, place.order)
  }

  id = hold.place.order
  match hold.cause {
    :copy => {
      office.books.rule(hold.place, :cancel, office.today)
      :canceled
    }
    :no_order => {
      office.file_order(id)
      if office.deals[id].filed_on is none { :found_lost } else { :hurried }
    }
    else => {
      fetched = fetch_receipts(edit office, id)
      if office.books.is_held(hold.place) { correct(edit office, hold.place) } else { fetched }
    }
  }
}

spec fn has_every_receipt(office: Office, id: Int) -> Bool {
  0 <= id < min(office.deals.size, office.books.orders.size)
    and every delivery in office.deals[id].deliveries {
      delivery.day > office.today or office.books.orders[id].has_receipt(delivery.day)
    }
}

// The warehouse reports everything that has been delivered on this order so far.
fn fetch_receipts(edit office: Office, id: Int) -> Finding {
  proved require 0 <= id < office.books.orders.size
  claim is_routine(old office, office)
  claim has_every_receipt(office, id)

  var finding = Finding.hurried
  for part, delivery in copy office.deals[id].deliveries {
    // Each delivery so far has its receipt, unless it's still to be made.
    invariant every done in office.deals[id].deliveries[..part] {
      done.day > office.today or office.books.orders[id].has_receipt(done.day)
    }

    if delivery.day > office.today or office.has_receipt(id, delivery) { continue }
    if delivery.reported_on is none { finding = :found_lost }
    office.file_receipt(id, part)
  }

  finding
}

// With every receipt in, what's still wrong is the supplier's mistake.
fn correct(edit office: Office, place: Place) -> Finding {
  office.books.rule(place, :pay_what_matches, office.today)
  entry = office.books.entry(place)
  settled = entry.settlement else panic("a ruling always settles a hold")
  :corrected(entry.invoice.amount() - settled.amount())
}
