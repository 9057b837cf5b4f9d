// Which calls the clerks make each day, and in what order.
import ../rules/ledger { Ledger }
import ../world/cast { Clerk }
import ./holds { Hold }
import ./inquiries { inquire, investigate }
import ./office { Call, Office }
import ./routine { is_routine }
import ./statements

// The holds to call about, in order. Urgent ones go first, and then those with the most discount
// at stake for each day that's left. Once the discount is gone, the one that lost it first is next.
pub fn queue(office: Office, held: [Hold]) -> List<Hold> {
  claim is_permutation(
    result,
    held.filter(hold => hold.needs_call or office.urgent.has(hold.place)),
  )

  // Nothing goes ahead of an urgent hold, except one that was made urgent before it.
  claim every at, hold in result {
    if office.urgent.find(hold.place) is some(turn) {
      every ahead in 0..at { office.urgent[..=turn].has(result[ahead].place) }
    }
  }

  wanted = held.filter(hold => hold.needs_call or office.urgent.has(hold.place))
  wanted.sorted_by(hold => {
    days_left = max(1, hold.offer.last_day - office.today + 1)
    at_stake = hold.offer.left_on(office.today) / days_left
    (office.urgent.find(hold.place) else office.urgent.size, -at_stake, hold.offer.last_day)
  })
}

pub fn make_todays(edit office: Office) {
  // Paying anyway is for the team leader alone.
  claim before Ledger.rule(ruling: chosen) { chosen != :pay_as_billed }
  claim is_routine(old office, office)

  // A clerk settles a hold only by a call about it.
  claim never uses Ledger.rule except [investigate]

  // Clerks chase only the holds that need a call, and those that the team leader asks them to.
  claim before investigate(asking, hold) {
    asking.books.is_held(hold.place)
      and hold == holds.assess(asking, hold.place)
      and (hold.needs_call or asking.urgent.has(hold.place))
  }

  // No clerk makes more calls than their limit. At most one is a statement call, and only the clerk
  // who was chosen makes that.
  claim every clerk: Clerk { keeps_to_limits(clerk, old office, office.calls) }

  for at, clerk in Clerk.all {
    invariant is_routine(old office, office)
    invariant every other: Clerk {
      if Int(other) < at {
        keeps_to_limits(other, old office, office.calls)
      } else {
        tally(other, office.calls) == tally(other, old office.calls)
      }
    }

    take_turn(edit office, clerk)
  }
}

// How many of these calls the clerk made, and how many of those were statement calls.
spec fn tally(clerk: Clerk, made: [Call]) -> (Int, Int) {
  (
    made.count(call => call.clerk == clerk),
    made.count(call => call.clerk == clerk and call.topic is :statement(_, _)),
  )
}

spec fn keeps_to_limits(clerk: Clerk, morning: Office, made: [Call]) -> Bool {
  (was, now) = (tally(clerk, morning.calls), tally(clerk, made))
  now.0 - was.0 <= clerk.calls_a_day
    and now.1 - was.1 <= if morning.statement_clerk == clerk { 1 } else { 0 }
}

// The queue is worked out again for each call, since one call can clear several holds.
fn take_turn(edit office: Office, clerk: Clerk) {
  claim is_routine(old office, office) and keeps_to_limits(clerk, old office, office.calls)
  claim every other: Clerk {
    other == clerk or tally(other, office.calls) == tally(other, old office.calls)
  }

  var owes_statement = office.statement_clerk == clerk
  for made in 0..clerk.calls_a_day {
    invariant is_routine(old office, office)
    invariant every other: Clerk {
      other == clerk or tally(other, office.calls) == tally(other, old office.calls)
    }

    invariant tally(clerk, office.calls).0 == tally(clerk, old office.calls).0 + made
    invariant keeps_to_limits(clerk, old office, office.calls)
    invariant if owes_statement {
      office.statement_clerk == clerk
        and tally(clerk, office.calls).1 == tally(clerk, old office.calls).1
    }

    held = holds.all(office)
    next = queue(office, held).first_where(hold => office.clerk_for(hold.site) == clerk)

    // The statement has the first call that no urgent hold needs, or else none that day.
    if owes_statement and not is_urgent(office, next) {
      owes_statement = false
      if statements.make_call(edit office, held) is some(topic) {
        office.calls.push(Call { day: office.today, clerk, topic })
        continue
      }
    }

    hold = next else break
    inquiry = inquire(edit office, hold)
    office.calls.push(Call { day: office.today, clerk, topic: :hold(inquiry) })
  }
}

fn is_urgent(office: Office, next: Hold?) -> Bool {
  next is some(hold) and office.urgent.has(hold.place)
}
