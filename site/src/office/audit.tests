// Plays real quarters with generated decisions, and checks what no claim covers.
import json
import ../rules/ledger { Place }
import ../rules/tolerances { Tolerances }
import ../world/cast { Clerk, Site, Supplier }
import ./diary { Diary, Note }
import ./office { Office, Patience }
import ./quarter { Decision, Quarter }
import ./calls
import ./costs
import ./holds
import ./payouts
import ./preview
import ./prices
import ./samples { asked }

type Slider = Int where 0 <= it <= 50

// A hold is picked by a count, since a generated Place would seldom be on hold.
pub type Move =
  | tolerate(price: Slider, quantity: Slider)
  | call_below(Patience)
  | assign(Site, Clerk)
  | call_first(pick: u8, is_urgent: Bool)
  | pay_anyway(pick: u8)
  | accept_prices(Supplier)
  | next_day

pub type Moves = List<Move> where it.size <= 16

fn picked(seen: Office, pick: u8) -> Place {
  places = seen.books.holds()
  places[Int(pick) % places.size]
}

pub fn decision_for(seen: Office, move: Move) -> Decision? {
  match move {
    :tolerate(price, quantity) => Decision.tolerate(Tolerances { price, quantity })
    :call_below(patience) => Decision.call_below(patience)
    :assign(site, clerk) => Decision.assign(site, clerk, 0)
    :call_first(pick, is_urgent) => Decision.set_urgent(picked(seen, pick), is_urgent)
    :pay_anyway(pick) => Decision.pay_anyway(picked(seen, pick))
    :accept_prices(supplier) => Decision.accept_prices(supplier)
    :next_day => none
  }
}

// Each paper is filed once, on the day that it's due, unless a call about its order got it sooner.
fn audit_papers(seen: Office) {
  for id, deal in seen.deals {
    order = seen.books.orders[id]
    due = deal.invoices.filter(invoice => invoice.arrived_on <= seen.today)
    expect order.entries.map(entry => entry.invoice) == due.sorted_by(invoice => invoice.arrived_on)

    audit_day(seen, id, order.filed_on, deal.filed_on)
    for delivery in deal.deliveries {
      receipt = order.receipts.first_where(receipt => receipt.delivered_on == delivery.day)
      audit_day(seen, id, receipt?.reported_on, delivery.reported_on)
    }
  }
}

fn audit_day(seen: Office, id: Int, filed_on: Int?, due_on: Int?) {
  if due_on is some(due) and due <= seen.today { expect filed_on is some(day) and day <= due }
  if filed_on is some(day) and filed_on != due_on {
    expect seen.calls.any(call => call.day == day and asked(call).place.order == id)
  }
}

// Each clerk keeps to their own sites and their limit, and starts at the head of their line.
fn audit_calls(morning: Office, next_morning: Office) {
  line = calls.queue(morning, holds.all(morning))
  made = next_morning.calls[morning.calls.size..]
  expect made.all(call => call.day == morning.today)
  expect next_morning.urgent
    == morning.urgent.filter(place => not made.any(call => asked(call).place == place))
  for at, clerk in Clerk.all {
    theirs = made.filter(call => call.clerk == clerk)
    expect theirs.size <= [2, 2, 1][at]
    for call in theirs {
      was_on_file = morning.books.orders[asked(call).place.order].filed_on is not none
      sites = morning.desks[at]
      expect sites.has(morning.deals[asked(call).place.order].warehouse)
        or (not was_on_file and sites.has(:purchasing))
    }

    // The line is worked out afresh for each call. So once another clerk has fetched an order, a
    // hold on it may leave this line, or join it at the head.
    others = made.filter(call => call.clerk != clerk).map(call => asked(call).place.order)
    if line.first_where(hold => morning.desks[at].has(hold.site)) is some(head)
        and not others.has(head.place.order) {
      expect theirs.first() is some(call)
        and (asked(call).place == head.place or others.has(asked(call).place.order))
    }
  }
}

fn audit_preview(before: Office, after: Office) {
  shown = preview.of_tolerances(before, after.books.tolerances)
  expect shown.count == before.books.holds().size - after.books.holds().size
  expect shown.overdue == overdue(before) - overdue(after)
  expect shown.overpriced == costs.to_date(after).overpriced - costs.to_date(before).overpriced
  expect shown.discounts == at_stake(before) - at_stake(after)
}

// She pays what the question said, and just the supplier's holds that 2.0% on price would clear.
fn audit_acceptance(before: Office, after: Office, supplier: Supplier) {
  var loosened = copy before.books
  loosened.set_tolerances(Tolerances { ..loosened.tolerances, price: 20 }, before.today)
  paid = holds.all(before).filter(hold => not after.books.is_held(hold.place))
  expect paid.all(hold => hold.cause == :price)
  expect paid.map(hold => hold.place) == before.books.holds().filter(place => {
    before.deals[place.order].supplier == supplier and not loosened.is_held(place)
  })

  made = paid.filter_map(hold => payouts.payout_on(after, hold.place))
  shown = preview.of_prices(before, supplier)
  expect shown.count == made.size
  expect shown.billed == made.sum(payout => payout.settled)
  expect shown.overpriced == costs.to_date(after).overpriced - costs.to_date(before).overpriced
  expect shown.discounts == made.sum(payout => payout.earned)
  expect prices.can_accept(before, supplier) == (paid.size > 0)
  expect not prices.can_accept(after, supplier)
}

fn overdue(seen: Office) -> Int { holds.all(seen).count(hold => hold.is_overdue) }

fn at_stake(seen: Office) -> Int { holds.all(seen).sum(hold => hold.offer.left_on(seen.today)) }

test "whatever she decides, the mail, the calls, the preview, the yardstick and the save are right" (
  seed: u32,
  moves: Moves,
) {
  set_time_limit(120s)
  var lived = Quarter(seed), notes = List<Note>()
  for move in moves + [Move.next_day] {
    before = copy lived.office
    if decision_for(before, move) is some(decision) {
      lived.decide(decision)
      notes.push(Note { day: before.today, decision })
      if decision is :tolerate(_) { audit_preview(before, lived.office) }
      if decision is :accept_prices(supplier) { audit_acceptance(before, lived.office, supplier) }
    } else {
      lived.finish_day()
      audit_calls(before, lived.office)
    }
  }

  audit_papers(lived.office)
  untouched = Diary { seed, today: lived.office.today }.replay()
  expect lived.evenings.map(evening => evening.yardstick)
    == untouched.evenings.map(evening => evening.ours)
  saved = json.encode(Diary { seed, today: lived.office.today, notes })
  expect json.decode<Diary>(saved).replay() == lived
}

test "every paper is filed on its day, up to the quarter's last" {
  audit_papers(Diary { today: 64 }.replay().office)
}

test "paying a copy anyway overpays by all of it, and makes no difference to any other hold" (
  seed: u32,
) {
  var lived = Quarter(seed)
  for repeat in holds.all(lived.office).filter(hold => hold.cause == :copy) {
    overpaid = lived.costs().overpaid()
    others = holds.all(lived.office).filter(hold => hold.place != repeat.place)
    lived.decide(:pay_anyway(repeat.place))
    expect lived.costs().overpaid() == overpaid + repeat.amount
    expect holds.all(lived.office) == others
  }
}

test "with a backlog, and any tolerances, each supplier's prices are accepted as previewed" (
  seed: u32,
  price: Slider,
  quantity: Slider,
) {
  set_time_limit(120s)
  var lived = Diary { seed, today: 25 }.replay()
  lived.decide(:tolerate(Tolerances { price, quantity }))
  for supplier in Supplier.all {
    before = copy lived.office
    lived.decide(:accept_prices(supplier))
    audit_acceptance(before, lived.office, supplier)
  }
}
