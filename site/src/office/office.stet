// The accounts office: its books, what it has learned, and how it's told to work.
import ../rules/lag { Lag, Outcome }
import ../rules/ledger { Ledger, Place }
import ../rules/papers { Day, Receipt }
import ../rules/tolerances { Tolerances }
import ../world/cast { Clerk, Site, Supplier }
import ../world/deals { Deal, Delivery }
import ./routine { has_mail_up_to, has_todays_mail, is_routine, is_truthful }

pub const opening_tolerances = Tolerances { price: 3, quantity: 0 }

// A hold needs a call once the chance that its paper comes unprompted is below this percentage.
pub type Patience = Int where 1 <= it <= 100

// What a call turned up. A paper that was `hurried` would have come anyway.
pub type Finding = hurried | found_lost | corrected(saved: Int) | canceled

pub data Inquiry { place: Place, finding: Finding }

// An ordinary call is about one hold. A statement call takes several of one supplier's.
pub type Topic = hold(Inquiry) | statement(supplier: Supplier, inquiries: List<Inquiry>)

pub data Call { day: Day, clerk: Clerk, topic: Topic }

pub fn Call.is_needless(self) -> Bool { @topic is :hold(asked) and asked.finding == :hurried }

pub data Office {
  // Each deal has the same place here as its order has in the ledger.
  deals: List<Deal>,
  today: Day,
  books: Ledger,
  lags: List<Lag>,
  patience: Patience = 50,
  // Each clerk's sites. Every site is in just one of the lists.
  desks: List<List<Site>> = [[:joliet, :savannah, :laredo], [:reno, :purchasing], [:tacoma]],
  // The holds that the team leader has put at the front of the line, whatever their forecast.
  urgent: List<Place> = [],
  statement_clerk: Clerk? = none,
  calls: List<Call> = [],
}

// Opens on the morning of `today`, with that day's mail already in.
pub fn Office.new(take all: List<Deal>, today: Day) -> Office {
  claim result.today == today and is_truthful(result)
  claim every place: Place { not result.books.is_paid_anyway(place) }
  claim every place: Place { not result.books.is_price_accepted(place) }

  var books = Ledger(opening_tolerances)
  for id, deal in all {
    invariant books.orders.size == id

    // The books start with each deal's lines and no papers, which is why they're truthful.
    invariant every at, order in books.orders {
      order.lines == all[at].lines and order.entries.is_empty() and order.receipts.is_empty()
    }

    books.add_order(deal.lines)
  }

  var opened = Office { deals: all, today, books, lags: Site.all.map(_ => Lag()) }
  opened.open_mail()
  opened
}

pub fn Office.lag(self, site: Site) -> read Lag { @lags[Int(site)] }

pub fn Office.clerk_for(self, site: Site) -> Clerk {
  Clerk.all[@desks.find_where(desk => desk.has(site)) else panic("a site has no clerk")]
}

// `position` is where the site is listed among the clerk's others.
pub fn Office.assign(edit self, site: Site, clerk: Clerk, position: Size) {
  for edit desk in @desks { desk.retain(other => other != site) }
  edit desk = @desks[Int(clerk)]
  desk.insert(min(position, desk.size), site)
}

// Call this once each morning.
pub fn Office.open_mail(edit self) {
  claim is_routine(old self, self)
  claim every id in 0..@deals.size { has_todays_mail(self, id) }

  for id in 0..@deals.size {
    invariant is_routine(old self, self)
    invariant every done in 0..id { has_todays_mail(self, done) }

    if @deals[id].filed_on == @today { @file_order(id) }
    for part in 0..@deals[id].deliveries.size {
      invariant is_routine(old self, self)
      invariant every done in 0..id { has_todays_mail(self, done) }
      invariant has_mail_up_to(self, id, part, 0)

      if @deals[id].deliveries[part].reported_on == @today { @file_receipt(id, part) }
    }

    for at, invoice in @deals[id].invoices {
      // Billing is routine too, as in the two loops above.
      invariant is_routine(old self, self)
      invariant every done in 0..id { has_todays_mail(self, done) }
      invariant has_mail_up_to(self, id, @deals[id].deliveries.size, at)

      if invoice.arrived_on == @today { @books.bill(id, invoice) }
    }
  }
}

// A paper that a clerk has already fetched isn't filed again when it comes in the mail.
pub fn Office.file_order(edit self, id: Int) {
  claim is_routine(old self, self)
  claim if old @books.orders[id].filed_on is none {
    @books.orders[id].filed_on == @today
  } else {
    identical(self, old self)
  }

  claim before Lag.learn(_, outcome) {
    is_lag(outcome, old @deals[id].placed_on, old @deals[id].filed_on)
  }

  claim if old @books.orders[id].filed_on is none {
    Lag.learn.calls.size == if @deals[id].filed_on == @deals[id].placed_on { 0 } else { 1 }
  }

  claim every at, was in old @lags { at == Int(Site.purchasing) or @lags[at] == was }

  if @books.orders[id].filed_on is not none { return }
  @books.put_on_file(id, @today)

  // Orders that are on file from the start say nothing about how long the late ones take.
  outcome = outcome_of(@deals[id].placed_on, @deals[id].filed_on)
  if outcome != :took(0) { @lags[Int(Site.purchasing)].learn(outcome) }
}

pub fn Office.file_receipt(edit self, id: Int, part: Int) {
  proved require @deals[id].deliveries[part].day <= @today
  spec filed = (old @deals)[id].deliveries[part]
  claim is_routine(old self, self)
  claim if old @books.orders[id].has_receipt(filed.day) {
    identical(self, old self)
  } else {
    @books.orders[id].receipts
      == old @books.orders[id].receipts
        + [Receipt { delivered_on: filed.day, reported_on: @today, units: filed.units }]
  }

  // The lag is learned once, and for the warehouse that took it.
  spec site = Int((old @deals)[id].warehouse)
  claim Lag.learn.calls.size <= 1
  claim if not old @books.orders[id].has_receipt(filed.day) {
    @lags[site].outcomes.last() is some(outcome) and is_lag(outcome, filed.day, filed.reported_on)
  }

  claim every at, was in old @lags { at == site or @lags[at] == was }

  delivery = @deals[id].deliveries[part]
  if @has_receipt(id, delivery) { return }
  receipt = Receipt { delivered_on: delivery.day, reported_on: @today, units: delivery.units }
  @books.receive(id, receipt)
  @lags[Int(@deals[id].warehouse)].learn(outcome_of(delivery.day, delivery.reported_on))
}

pub fn Office.has_receipt(self, id: Int, delivery: Delivery) -> Bool {
  @books.orders[id].has_receipt(delivery.day)
}

// This is worded apart from `outcome_of`, so as to check it.
spec fn is_lag(outcome: Outcome, start: Day, unprompted_on: Day?) -> Bool {
  match outcome {
    :took(days) => unprompted_on is some(day) and day == start + days
    :lost => unprompted_on is none
  }
}

// A site that's hurried says when it would have reported, and that's the lag that is learned.
// Otherwise calls would make a slow warehouse look quick.
fn outcome_of(start: Day, reported_on: Day?) -> Outcome {
  if reported_on is some(day) { :took(day - start) } else { :lost }
}
