// Which holds the clerks chase, and what comes of a call.
import ../rules/ledger { Ledger, Place }
import ../world/cast { Clerk }
import ./holds { Hold }
import ./office { Call, Finding, Office }
import ./routine { is_routine }

// The holds to call about, in order. Urgent ones go first, and then those with the most discount
// at stake for each day that's left. Once the discount is gone, the one that lost it first is next.
pub fn queue(office: Office, held: [Hold]) -> List<Hold> {
  wanted = held.filter(hold => hold.needs_call or office.urgent.has(hold.place))
  wanted.sorted_by(hold => {
    days_left = max(1, hold.offer.last_day - office.today + 1)
    at_stake = hold.offer.left_on(office.today) / days_left
    (office.urgent.find(hold.place) else office.urgent.size, -at_stake, hold.offer.last_day)
  })
}

// The queue is worked out again for each call, since one call can clear several holds.
pub fn make_todays(edit office: Office) {
  // Paying anyway is for the team leader alone.
  claim before Ledger.rule(ruling: chosen) { chosen != :pay_as_billed }
  claim is_routine(old office, office)

  for clerk in Clerk.all {
    invariant is_routine(old office, office)

    for _ in 0..clerk.calls_a_day {
      invariant is_routine(old office, office)

      waiting = queue(office, holds.all(office))
      hold = waiting.first_where(hold => office.clerk_for(hold.site) == clerk) else break
      finding = investigate(edit office, hold)
      office.urgent.retain(place => place != hold.place)
      office.calls.push(Call { day: office.today, clerk, place: hold.place, finding })
    }
  }
}

fn investigate(edit office: Office, hold: Hold) -> Finding {
  claim is_routine(old office, office)

  id = hold.place.order
  match hold.cause {
    :duplicate => {
      office.books.rule(hold.place, :cancel, office.today)
      :canceled
    }
    :no_order => {
      office.file_order(id)
      if office.deals[id].filed_on is none { :found_lost } else { :hurried }
    }
    else => {
      fetched = fetch_receipts(edit office, id)
      if office.books.is_held(hold.place) { correct(edit office, hold.place) } else { fetched }
    }
  }
}

// The warehouse reports everything that has been delivered on this order so far.
fn fetch_receipts(edit office: Office, id: Int) -> Finding {
  claim is_routine(old office, office)

  var finding = Finding.hurried
  for part, delivery in copy office.deals[id].deliveries {
    invariant is_routine(old office, office)

    if delivery.day > office.today or office.has_receipt(id, delivery) { continue }
    if delivery.reported_on is none { finding = :found_lost }
    office.file_receipt(id, part)
  }

  finding
}

// With every receipt in, what's still wrong is the supplier's mistake.
fn correct(edit office: Office, place: Place) -> Finding {
  office.books.rule(place, :pay_what_matches, office.today)
  entry = office.books.entry(place)
  settled = entry.settlement else panic("a ruling always settles a hold")
  :corrected(entry.invoice.amount() - settled.amount())
}
