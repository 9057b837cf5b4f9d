// Says in plain words why an invoice is on hold, how it was settled, and how the quarter is going.
import ../office/holds { Forecast, Hold, Offer }
import ../office/payouts { Payout }
import ../office/quarter { Quarter }
import ../rules/fees
import ../rules/lag { Lag }
import ../rules/order { Order }
import ../rules/papers { Authority, Day }
import ../rules/triage { Cause }
import ../world/calendar
import ./words { dollars, exact_dollars, percent }

pub fn cause(hold: Hold, today: Day) -> Text {
  days = hold.forecast?.waited else 0
  waited = words.days(days)
  match hold.cause {
    :no_order => "After {waited}, Purchasing hasn't put the order on file."
    // It may be another invoice's delivery, if that one has taken this one's units.
    :no_receipt => {
      delivered = calendar.date(today - days)
      "After {waited}, {hold.site.label} hasn't reported the {delivered} delivery."
    }
    :price => "The price is further above the order's than the tolerance allows."
    :short =>
      "{hold.site.label} has reported a short delivery on this order, so too few units are left."
    :beyond_order => "It bills for more units than are left unpaid on the order."
    :copy => "An earlier invoice bills for the same delivery."
  }
}

pub fn odds(forecast: Forecast, held_for: Cause, learned: Lag) -> Text {
  expected_on =
    forecast.expected_on else return "None of its recent reports came this late unprompted."
  came = learned.came_after(forecast.waited)
  history =
    "Lately, {came} of {came + learned.count(:lost)} still missing by now came without a call"
  paper = if held_for == :no_order { "order" } else { "receipt" }
  chance = "a cautious {forecast.chance}% chance that the {paper} comes without a call"
  "{history}. The console gives {chance}, probably by {calendar.date(expected_on)}."
}

// What may keep an invoice on hold even if the paper that it's waiting for does come.
pub fn caveat(hold: Hold, papers: Order) -> Text? {
  match hold.cause {
    :no_order => "Its prices can't be checked until the order is on file."
    :no_receipt => {
      ahead = papers.entries[try triage.held_ahead(papers, hold.place.entry)]
      name = words.invoice_number(ahead.invoice.number)
      "{name} is also on hold, and may take those units first."
    }
    else => none
  }
}

pub fn settlement(authority: Authority, payout: Payout) -> Text {
  paid = "{exact_dollars(payout.paid)} was paid on {calendar.date(payout.day)}"
  match authority {
    :automatic(limits) => {
      in_force = "{percent(limits.price)} on price and {percent(limits.quantity)} on units"
      "{paid}. Every line was within the tolerances then in force: {in_force}."
    }
    :price_accepted(_) => "{paid}, when you accepted the supplier's prices."
    :person(:pay_as_billed) => "{paid}, on your say-so."
    :person(:pay_what_matches) => "{paid}, once a clerk had the supplier correct it."
    :person(:cancel) => "A clerk had the supplier cancel it on {calendar.date(payout.day)}."
  }
}

// `payout` is none while the invoice is on hold.
pub fn discount(offer: Offer, payout: Payout?, today: Day) -> Text {
  subject = "The {dollars(offer.cents)} discount"
  last_day = calendar.date(offer.last_day)
  if offer.cents > 0 and (payout?.day else today) > offer.last_day {
    return "{subject} was missed after {last_day}."
  }

  match payout {
    none if offer.cents > 0 => "{subject} lasts through {last_day}."
    some(made) if made.earned > 0 => {
      earned = exact_dollars(made.earned)
      "It was settled for {exact_dollars(made.settled)}, less the {earned} discount that was earned."
    }
    else => "There's no discount to earn on it."
  }
}

pub fn due(papers: Order, at: Int, today: Day) -> Text {
  (some(due_on), some(so_far)) =
    (fees.due_on(papers, at), fees.schedule(papers, at, today)) else return "A copy is never due."
  if not fees.is_overdue(papers, at, today) { return "It's due on {calendar.date(due_on)}." }
  charged = "Late fees come to {exact_dollars(fees.charged_before(papers, at, today))} so far"
  next = "the next is on {calendar.date(so_far.next_on)}"
  "It was due on {calendar.date(due_on)}, and is overdue. {charged}, and {next}."
}

pub fn late_fees(payout: Payout) -> Text {
  added = exact_dollars(payout.late_fees)
  "It was settled for {exact_dollars(payout.settled)}, plus {added} in late fees."
}

// This is as things stand now, while the cost chart goes by the days that have ended.
pub fn comparison(quarter: Quarter) -> Text {
  saved = quarter.yardstick_costs().total() - quarter.costs().total()
  if saved == 0 and quarter.evenings.is_empty() { return "Run the clock to see it add up." }
  if saved == 0 { return "The same as if you'd changed nothing." }
  "{dollars(saved.abs())} {if saved > 0 { "less" } else { "more" }} than if you'd changed nothing."
}
