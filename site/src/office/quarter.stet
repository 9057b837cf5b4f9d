// One quarter in the office, with the team leader's decisions.
import ../rules/fees
import ../rules/ledger { Place, same_papers }
import ../rules/order { only_cleared, only_ruled }
import ../rules/tolerances { Tolerances }
import ../world/calendar
import ../world/cast { Clerk, Site, Supplier }
import ../world/deals
import ./calls
import ./costs { Costs }
import ./office { Office, Patience }
import ./prices
import ./routine { is_truthful, keeps_settings }

pub type Decision =
  | tolerate(Tolerances)
  | call_below(Patience)
  | assign(site: Site, clerk: Clerk, position: Size)
  | set_urgent(place: Place, is_urgent: Bool)
  | pay_anyway(Place)
  | give_statements(Clerk?)
  | accept_prices(Supplier)

// How things stood when a day ended. The costs are since the quarter began.
pub data Evening { ours: Costs, yardstick: Costs, held: Size, tolerances: Tolerances }

// The `yardstick` is a copy of the office that gets the same mail, but none of the decisions.
pub type Quarter {
  pub readonly office: Office,
  yardstick: Office,
  opening_costs: Costs,
  pub readonly evenings: List<Evening> = [],
}
  // No paper is made up, and no receipt is filed ahead of its delivery.
  claim is_truthful(@office)
  // Nothing ever alters a settled invoice.
  claim every method {
    every place: Place {
      if old @office.books.has(place) and not old @office.books.is_held(place) {
        @office.books.has(place) and @office.books.entry(place) == old @office.books.entry(place)
      }
    }
  }
  // Nor does anything add to its late fees.
  claim every method {
    every place: Place {
      if old @office.books.has(place) and not old @office.books.is_held(place) {
        every day: Int {
          fees.charged_before(@office.books.orders[place.order], place.entry, day)
            == fees.charged_before(old @office.books.orders[place.order], place.entry, day)
        }
      }
    }
  }
  // It takes a decision to change a setting, to pay an invoice anyway, or to accept its price.
  claim every method except [decide] { keeps_settings(old @office, @office) }
  claim every method except [decide] {
    every place: Place {
      if @office.books.is_paid_anyway(place) { old @office.books.is_paid_anyway(place) }
    }
  }
  claim every method except [decide] {
    every place: Place {
      if @office.books.is_price_accepted(place) { old @office.books.is_price_accepted(place) }
    }
  }

pub fn Quarter.new(seed: Int) -> Quarter {
  claim result.office.today == 0
  claim every place: Place { not result.office.books.is_paid_anyway(place) }
  claim every place: Place { not result.office.books.is_price_accepted(place) }

  var opened = Office(deals.invent(seed), calendar.first_day)
  end_day(edit opened)
  while opened.today < 0 {
    invariant opened.today <= 0 and is_truthful(opened)
    invariant every place: Place { not opened.books.is_paid_anyway(place) }
    invariant every place: Place { not opened.books.is_price_accepted(place) }

    opened.open_mail()
    end_day(edit opened)
  }

  opening_costs = costs.to_date(opened)
  opened.open_mail()
  Quarter { yardstick: opened, opening_costs, office: opened }
}

pub fn Quarter.is_over(self) -> Bool { @office.today >= calendar.quarter_days }

pub fn Quarter.costs(self) -> Costs { costs.to_date(@office).since(@opening_costs) }

// What the quarter would have cost by this moment with none of her decisions.
pub fn Quarter.yardstick_costs(self) -> Costs { costs.to_date(@yardstick).since(@opening_costs) }

pub fn Quarter.finish_day(edit self) {
  claim if old @is_over() { self == old self } else { @office.today == old @office.today + 1 }

  // What's settled is dated the day that has ended, or the morning that follows it.
  claim every place: Place {
    if @office.books.has(place) and @office.books.entry(place).settlement is some(settled) {
      old @office.today <= settled.day <= @office.today
        or (old @office.books.has(place) and not old @office.books.is_held(place))
    }
  }

  if @is_over() { return }
  end_day(edit @office)
  end_day(edit @yardstick)
  @evenings.push(Evening {
    ours: @costs(),
    yardstick: @yardstick_costs(),
    held: @office.books.holds().size,
    tolerances: @office.books.tolerances,
  })

  if @is_over() { return }
  @office.open_mail()
  @yardstick.open_mail()
}

// The decision has had its effect, and nothing else has changed.
spec fn is_carried_out(decision: Decision, was: Office, now: Office) -> Bool {
  now.books.orders.size == was.books.orders.size and match decision {
    :tolerate(limits) => now == Office { ..was, books: now.books }
      and now.books.tolerances == limits
      and every id, order in was.books.orders {
        only_cleared(order.entries, now.books.orders[id].entries, limits, was.today)
      }
    :call_below(patience) => now == Office { ..was, patience }
    :assign(site, clerk, _) => now == Office { ..was, desks: now.desks }
      and now.desks.size == was.desks.size
      and every at, desk in now.desks {
        every other: Site {
          desk.has(other) == if other == site { at == Int(clerk) } else { was.desks[at].has(other) }
        }
      }
    :set_urgent(place, is_urgent) => {
      others = was.urgent.filter(other => other != place)
      now == Office { ..was, urgent: now.urgent }
        and now.urgent
          == if is_urgent and was.books.is_held(place) { others + [place] } else { others }
    }
    :pay_anyway(place) => now == Office { ..was, books: now.books }
      and now.books.tolerances == was.books.tolerances
      and every id, order in was.books.orders {
        entries = now.books.orders[id].entries
        if id == place.order {
          only_ruled(order.entries, entries, place.entry, :pay_as_billed, was.today)
        } else {
          entries == order.entries
        }
      }
    :give_statements(statement_clerk) => now == Office { ..was, statement_clerk }
    :accept_prices(supplier) => prices.are_accepted(supplier, was, now)
  }
}

// A decision about an invoice that's no longer on hold does nothing.
pub fn Quarter.decide(edit self, decision: Decision) {
  claim self == Quarter { ..old self, office: @office }
  claim if old @is_over() {
    @office == old @office
  } else {
    is_carried_out(decision, old @office, @office)
  }

  // The harms: a decision files no paper, and no invoice is paid anyway but the one that she chose.
  claim same_papers(old @office.books, @office.books)
  claim every place: Place {
    if @office.books.is_paid_anyway(place) {
      old @office.books.is_paid_anyway(place) or decision == :pay_anyway(place)
    }
  }

  // Nor is a price accepted, unless she chose that invoice's supplier.
  claim every place: Place {
    if @office.books.is_price_accepted(place) {
      old @office.books.is_price_accepted(place)
        or decision == :accept_prices(@office.deals[place.order].supplier)
    }
  }

  if @is_over() { return }
  match decision {
    :tolerate(limits) => @office.books.set_tolerances(limits, @office.today)
    :call_below(patience) => @office.patience = patience
    :assign(site, clerk, position) => @office.assign(site, clerk, position)
    :set_urgent(place, is_urgent) => {
      @office.urgent.retain(other => other != place)
      if is_urgent and @office.books.is_held(place) { @office.urgent.push(place) }
    }
    :pay_anyway(place) => {
      if @office.books.is_held(place) { @office.books.rule(place, :pay_as_billed, @office.today) }
    }
    :give_statements(clerk) => @office.statement_clerk = clerk
    :accept_prices(supplier) => prices.accept(edit @office, supplier)
  }
}

fn end_day(edit working: Office) {
  calls.make_todays(edit working)
  working.today += 1
}
