// One quarter in the office, with the team leader's decisions.
import ../rules/ledger { Place }
import ../rules/tolerances { Tolerances }
import ../world/calendar
import ../world/cast { Clerk, Site }
import ../world/deals
import ./calls
import ./costs { Costs }
import ./office { Office, Threshold }

pub type Decision =
  | tolerate(Tolerances)
  | call_below(Threshold)
  | assign(site: Site, clerk: Clerk, position: Size)
  | set_urgent(place: Place, is_urgent: Bool)
  | pay_anyway(Place)

// How things stood when a day ended. The costs are since the quarter began.
pub data Evening { ours: Costs, yardstick: Costs, held: Size, tolerances: Tolerances }

// The `yardstick` is a copy of the office that gets the same mail, but none of the decisions.
pub type Quarter {
  pub readonly office: Office,
  yardstick: Office,
  opening_costs: Costs,
  pub readonly evenings: List<Evening> = [],
}

pub fn Quarter.new(seed: Int) -> Quarter {
  var opened = Office(deals.invent(seed), calendar.first_day)
  end_day(edit opened)
  while opened.today < 0 {
    opened.open_mail()
    end_day(edit opened)
  }

  opening_costs = costs.to_date(opened)
  opened.open_mail()
  Quarter { yardstick: opened, opening_costs, office: opened }
}

pub fn Quarter.is_over(self) -> Bool { @office.today >= calendar.quarter_days }

pub fn Quarter.costs(self) -> Costs { costs.to_date(@office).since(@opening_costs) }

pub fn Quarter.finish_day(edit self) {
  if @is_over() { return }
  end_day(edit @office)
  end_day(edit @yardstick)
  @evenings.push(Evening {
    ours: @costs(),
    yardstick: costs.to_date(@yardstick).since(@opening_costs),
    held: @office.books.holds().size,
    tolerances: @office.books.tolerances,
  })

  if @is_over() { return }
  @office.open_mail()
  @yardstick.open_mail()
}

// A decision about an invoice that's no longer on hold does nothing.
pub fn Quarter.decide(edit self, decision: Decision) {
  if @is_over() { return }
  match decision {
    :tolerate(limits) => @office.books.set_tolerances(limits, @office.today)
    :call_below(threshold) => @office.threshold = threshold
    :assign(site, clerk, position) => @office.assign(site, clerk, position)
    :set_urgent(place, is_urgent) => {
      @office.urgent.retain(other => other != place)
      if is_urgent and @office.books.is_held(place) { @office.urgent.push(place) }
    }
    :pay_anyway(place) => {
      if @office.books.is_held(place) { @office.books.rule(place, :pay_as_billed, @office.today) }
    }
  }
}

fn end_day(edit working: Office) {
  calls.make_todays(edit working)
  working.today += 1
}
