// Which holds the clerks chase, and what comes of a call.
import ../rules/ledger { Ledger, Place }
import ../rules/order { is_copy }
import ../world/cast { Clerk, Supplier }
import ./holds { Hold }
import ./office { Call, Finding, Inquiry, Office, Topic }
import ./routine { is_routine }
import ./statements

// The holds to call about, in order. Urgent ones go first, and then those with the most discount
// at stake for each day that's left. Once the discount is gone, the one that lost it first is next.
pub fn queue(office: Office, held: [Hold]) -> List<Hold> {
  claim is_permutation(
    result,
    held.filter(hold => hold.needs_call or office.urgent.has(hold.place)),
  )

  // Nothing goes ahead of an urgent hold, except one that was made urgent before it.
  claim every at, hold in result {
    if office.urgent.find(hold.place) is some(turn) {
      every ahead in 0..at { office.urgent[..=turn].has(result[ahead].place) }
    }
  }

  wanted = held.filter(hold => hold.needs_call or office.urgent.has(hold.place))
  wanted.sorted_by(hold => {
    days_left = max(1, hold.offer.last_day - office.today + 1)
    at_stake = hold.offer.left_on(office.today) / days_left
    (office.urgent.find(hold.place) else office.urgent.size, -at_stake, hold.offer.last_day)
  })
}

pub fn make_todays(edit office: Office) {
  // Paying anyway is for the team leader alone.
  claim before Ledger.rule(ruling: chosen) { chosen != :pay_as_billed }
  claim is_routine(old office, office)

  // A clerk settles a hold only by a call about it.
  claim never uses Ledger.rule except [investigate]

  // Clerks chase only the holds that need a call, and those that the team leader asks them to.
  claim before investigate(asking, hold) {
    asking.books.is_held(hold.place)
      and hold == holds.assess(asking, hold.place)
      and (hold.needs_call or asking.urgent.has(hold.place))
  }

  // No clerk makes more calls than their limit. At most one is a statement call, and only the clerk
  // who was chosen makes that.
  claim every clerk: Clerk { keeps_to_limits(clerk, old office, office.calls) }

  for at, clerk in Clerk.all {
    invariant is_routine(old office, office)
    invariant every other: Clerk {
      if Int(other) < at {
        keeps_to_limits(other, old office, office.calls)
      } else {
        tally(other, office.calls) == tally(other, old office.calls)
      }
    }

    take_turn(edit office, clerk)
  }
}

// How many of these calls the clerk made, and how many of those were statement calls.
spec fn tally(clerk: Clerk, made: [Call]) -> (Int, Int) {
  (
    made.count(call => call.clerk == clerk),
    made.count(call => call.clerk == clerk and call.topic is :statement(_, _)),
  )
}

spec fn keeps_to_limits(clerk: Clerk, morning: Office, made: [Call]) -> Bool {
  (was, now) = (tally(clerk, morning.calls), tally(clerk, made))
  now.0 - was.0 <= clerk.calls_a_day
    and now.1 - was.1 <= if morning.statement_clerk == clerk { 1 } else { 0 }
}

// The queue is worked out again for each call, since one call can clear several holds.
fn take_turn(edit office: Office, clerk: Clerk) {
  claim is_routine(old office, office) and keeps_to_limits(clerk, old office, office.calls)
  claim every other: Clerk {
    other == clerk or tally(other, office.calls) == tally(other, old office.calls)
  }

  var owes_statement = office.statement_clerk == clerk
  for made in 0..clerk.calls_a_day {
    invariant is_routine(old office, office)
    invariant every other: Clerk {
      other == clerk or tally(other, office.calls) == tally(other, old office.calls)
    }

    invariant tally(clerk, office.calls).0 == tally(clerk, old office.calls).0 + made
    invariant keeps_to_limits(clerk, old office, office.calls)
    invariant if owes_statement {
      office.statement_clerk == clerk
        and tally(clerk, office.calls).1 == tally(clerk, old office.calls).1
    }

    held = holds.all(office)
    next = queue(office, held).first_where(hold => office.clerk_for(hold.site) == clerk)

    // The statement has the first call that no urgent hold needs, or else none that day.
    is_urgent = next is some(hold) and office.urgent.has(hold.place)
    is_for_statement = owes_statement and not is_urgent
    if is_for_statement { owes_statement = false }

    topic = if is_for_statement and statements.supplier_to_call(office, held) is some(supplier) {
      Topic.statement(supplier, go_through_statement(edit office, supplier))
    } else {
      hold = next else break
      Topic.hold(inquire(edit office, hold))
    }

    office.calls.push(Call { day: office.today, clerk, topic })
  }
}

// The holds are assessed again after each inquiry, since it may clear others, or leave its own.
fn go_through_statement(edit office: Office, supplier: Supplier) -> List<Inquiry> {
  claim is_routine(old office, office) and office.calls == old office.calls

  // Each hold is as it's assessed at that moment.
  claim before investigate(asking, hold) {
    asking.books.is_held(hold.place) and hold == holds.assess(asking, hold.place)
  }

  // It takes only this supplier's overdue holds that need a call, and its copies.
  claim before investigate(asking, hold) {
    asking.deals[hold.place.order].supplier == supplier
      and hold.needs_call
      and (hold.is_overdue or hold.cause == :duplicate)
  }

  claim every place: Place {
    if office.books.is_held(place) and office.deals[place.order].supplier == supplier {
      not is_copy(office.books.orders[place.order].entries, place.entry)
    }
  }

  var inquiries = List<Inquiry>()
  for _ in 0..statements.holds_a_call {
    hold = statements.next_hold(office, holds.all(office), supplier) else break
    inquiries.push(inquire(edit office, hold))
  }

  while statements.next_copy(office, holds.all(office), supplier) is some(hold) {
    inquiries.push(inquire(edit office, hold))
  }

  inquiries
}

fn inquire(edit office: Office, hold: Hold) -> Inquiry {
  proved require office.books.is_held(hold.place)
  proved require (hold.cause == :duplicate)
    == is_copy(office.books.orders[hold.place.order].entries, hold.place.entry)
  claim is_routine(old office, office) and office.calls == old office.calls

  finding = investigate(edit office, hold)
  office.urgent.retain(place => place != hold.place)
  Inquiry { place: hold.place, finding }
}

fn investigate(edit office: Office, hold: Hold) -> Finding {
  proved require office.books.is_held(hold.place)
  proved require (hold.cause == :duplicate)
    == is_copy(office.books.orders[hold.place.order].entries, hold.place.entry)
  claim is_routine(old office, office)

  // A call cancels a copy, and no other invoice.
  claim before Ledger.rule(_, place, ruling) {
    place == hold.place and (ruling == :cancel) == (hold.cause == :duplicate)
  }

  claim if hold.cause == :duplicate {
    office.books.entry(hold.place).was_settled(:person(:cancel), office.today)
  }

  // No call is wasted. It gets the order on file if that's missing, and otherwise it ends the hold.
  claim if hold.cause == :no_order {
    office.books.orders[hold.place.order].filed_on is not none
  } else {
    not office.books.is_held(hold.place)
  }

  // The harm: no supplier is paid short for goods that were delivered, but not yet reported.
  claim before Ledger.rule(books, place, ruling) {
    ruling != :pay_what_matches or has_every_receipt(Office { ..old office, books }, place.order)
  }

  id = hold.place.order
  match hold.cause {
    :duplicate => {
      office.books.rule(hold.place, :cancel, office.today)
      :canceled
    }
    :no_order => {
      office.file_order(id)
      if office.deals[id].filed_on is none { :found_lost } else { :hurried }
    }
    else => {
      fetched = fetch_receipts(edit office, id)
      if office.books.is_held(hold.place) { correct(edit office, hold.place) } else { fetched }
    }
  }
}

spec fn has_every_receipt(office: Office, id: Int) -> Bool {
  0 <= id < min(office.deals.size, office.books.orders.size)
    and every delivery in office.deals[id].deliveries {
      delivery.day > office.today or office.books.orders[id].has_receipt(delivery.day)
    }
}

// The warehouse reports everything that has been delivered on this order so far.
fn fetch_receipts(edit office: Office, id: Int) -> Finding {
  proved require 0 <= id < office.books.orders.size
  claim is_routine(old office, office)
  claim has_every_receipt(office, id)

  var finding = Finding.hurried
  for part, delivery in copy office.deals[id].deliveries {
    // Each delivery so far has its receipt, unless it's still to be made.
    invariant every done in office.deals[id].deliveries[..part] {
      done.day > office.today or office.books.orders[id].has_receipt(done.day)
    }

    if delivery.day > office.today or office.has_receipt(id, delivery) { continue }
    if delivery.reported_on is none { finding = :found_lost }
    office.file_receipt(id, part)
  }

  finding
}

// With every receipt in, what's still wrong is the supplier's mistake.
fn correct(edit office: Office, place: Place) -> Finding {
  office.books.rule(place, :pay_what_matches, office.today)
  entry = office.books.entry(place)
  settled = entry.settlement else panic("a ruling always settles a hold")
  :corrected(entry.invoice.amount() - settled.amount())
}
