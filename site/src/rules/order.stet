// The three-way match of one order with its receipts and its invoices. The type's claims say what
// always holds, in terms that order_specs.stet defines. How an invoice is matched comes next.
import ./papers { Authority, Day, Entry, Invoice, Payment, Receipt, Ruling, Settlement }
import ./tolerances { Line, Tolerances, Units }

part order_specs

// Invoices and receipts can quote an order before Purchasing has put it on file. Until then,
// there's nothing to match them against.
pub type Order {
  pub readonly lines: List<Line>,
  pub readonly filed_on: Day? = none,
  pub readonly receipts: List<Receipt> = [],
  pub readonly entries: List<Entry> = [],
}
  // Papers. Each kind has just one way in.
  claim every method { @lines == old @lines }
  claim every method except [put_on_file] { @filed_on == old @filed_on }
  claim every method except [receive] { @receipts == old @receipts }
  claim every entry in @entries { entry.invoice.lines.size == @lines.size }
  // No delivery has two receipts, or one that was filed before it came.
  claim every at, receipt in @receipts {
    every earlier in 0..at { @receipts[earlier].delivered_on != receipt.delivered_on }
  }
  claim every receipt in @receipts { receipt.delivered_on <= receipt.reported_on }

  // Matching. A received unit supports only one invoiced unit.
  claim every item in 0..@lines.size {
    @entries.sum(entry => entry.supported_units(item))
      <= @receipts.sum(receipt => receipt.units_of(item))
  }
  // An invoice clears automatically only when every line is within the tolerances. Its price is
  // accepted only when no line is more than 2.0% too dear, and its units are within theirs.
  claim every entry in @entries { is_justified(entry, @lines) }
  claim if @filed_on is none {
    every entry in @entries { entry.settlement?.authority is none | some(:person(_)) }
  }
  // The harm: nothing is paid for twice, or without being ordered and received, unless someone
  // chose to take that risk.
  claim if @entries.all(entry => not took_a_risk(entry)) {
    every item in 0..@lines.size {
      paid = @entries.sum(entry => entry.paid_units(item))
      paid <= @lines[item].units and paid <= @receipts.sum(receipt => receipt.units_of(item))
    }
  }

  // Copies. One never clears automatically or has its price accepted, and unless it's paid anyway,
  // no unit is paid for on it.
  claim every at, entry in @entries {
    if is_copy(@entries, at) { is_unpaid_or_paid_anyway(entry) }
  }
  // Even then, it takes no received units.
  claim every at, entry in @entries {
    if is_copy(@entries, at) {
      every item in 0..@lines.size { entry.supported_units(item) == 0 }
    }
  }
  claim every at, entry in @entries {
    if entry.settlement is some(settled) { settled.is_for_copy == is_copy(@entries, at) }
  }

  // What's paid. Paying anyway pays just what was billed, and a cancellation pays nothing. A
  // correction pays only for received units, at the lower of the billed price and the order's.
  claim every entry in @entries { follows_its_ruling(entry, @lines) }
  // The harm: however it's settled, no line is paid more than the supplier asked for.
  claim every entry in @entries { is_within_its_bill(entry) }

pub fn Order.new(take lines: List<Line>) -> Order { Order { lines } }

// Matching

// The invoice is on hold, and would clear under these tolerances.
fn Order.is_ready(self, at: Int, limits: Tolerances) -> Bool {
  @entries[at].is_held() and not @is_copy_at(at) and @matches(@entries[at].invoice, limits)
}

pub fn Order.matches(self, invoice: Invoice, limits: Tolerances) -> Bool {
  require invoice.lines.size == @lines.size
  claim result == @should_clear(invoice, limits)

  if @filed_on is none { return false }
  every item in 0..@lines.size {
    limits.allows(invoice.lines[item], @lines[item].price, @free(item))
  }
}

// A copy bills for the same delivery as an earlier invoice. It never matches.
pub fn Order.is_copy_at(self, at: Int) -> Bool {
  claim result == is_copy(@entries, at)

  delivered_on = @entries[at].invoice.delivered_on
  @entries[..at].any(earlier => earlier.invoice.delivered_on == delivered_on)
}

// The units that were ordered and received, and aren't yet used up. Units that were paid ahead of
// their receipt take it when it comes, so it can't support another invoice too.
pub fn Order.free(self, item: Int) -> Units {
  max(0, min(@lines[item].units, @received(item)) - @used(item))
}

// How many of a held line's units have a received unit to match. Nothing on a copy does.
pub fn Order.support(self, at: Int, item: Int) -> Units {
  if @is_copy_at(at) { 0 } else { min(@entries[at].invoice.lines[item].units, @free(item)) }
}

pub fn Order.received(self, item: Int) -> Int { @receipts.sum(receipt => receipt.units_of(item)) }

pub fn Order.used(self, item: Int) -> Int { @entries.sum(entry => entry.used_units(item)) }

pub fn Order.paid(self, item: Int) -> Int { @entries.sum(entry => entry.paid_units(item)) }

// A delivery is known by its day, since an order has at most one a day.
pub fn Order.has_receipt(self, delivered_on: Day) -> Bool {
  claim result == any receipt in @receipts { receipt.delivered_on == delivered_on }

  @receipts.any(receipt => receipt.delivered_on == delivered_on)
}

// Filing papers, and checking the holds again

pub fn Order.put_on_file(edit self, limits: Tolerances, day: Day) {
  claim @filed_on == some((old @filed_on) else day)
  claim @is_checked(limits)
  claim only_cleared(old @entries, @entries, limits, day)

  @filed_on = @filed_on else day
  @check_holds(limits, day)
}

pub fn Order.bill(edit self, take invoice: Invoice, limits: Tolerances) {
  require invoice.lines.size == @lines.size
  claim @is_checked(limits)
  claim only_cleared(old @entries + [Entry { invoice }], @entries, limits, invoice.arrived_on)

  day = invoice.arrived_on
  @entries.push(Entry { invoice })
  @check_holds(limits, day)
}

// Each new receipt causes the holds on its order to be checked again.
pub fn Order.receive(edit self, take receipt: Receipt, limits: Tolerances) {
  require receipt.delivered_on <= receipt.reported_on and not @has_receipt(receipt.delivered_on)
  claim @receipts == old @receipts + [receipt]
  claim @is_checked(limits)
  claim only_cleared(old @entries, @entries, limits, receipt.reported_on)

  day = receipt.reported_on
  @receipts.push(receipt)
  @check_holds(limits, day)
}

pub fn Order.check_holds(edit self, limits: Tolerances, day: Day) {
  claim @is_checked(limits)
  claim only_cleared(old @entries, @entries, limits, day)
  claim every at in 0..@entries.size { has_had_its_turn(old self, @entries, at, limits) }

  @settle_matches(limits, :automatic(limits), day)
}

// Settling

// Settles the holds that match, oldest first. Once through is enough, since settling one only ever
// leaves fewer units for the others.
fn Order.settle_matches(edit self, limits: Tolerances, authority: Authority, day: Day) {
  proved require authority.limits() == limits
  claim @is_checked(limits)
  claim only_settled(old @entries, @entries, authority, day)

  // A hold that matches is passed over only if an older one has cleared, and so taken its units.
  claim every at in 0..@entries.size { has_had_its_turn(old self, @entries, at, limits) }

  for at in 0..@entries.size {
    invariant only_settled(old @entries, @entries, authority, day)
    invariant @entries[at..] == (old @entries)[at..]
    invariant every item in 0..@lines.size { @unpaid(item) <= (old self).unpaid(item) }
    invariant every done, was in old @entries {
      @entries[done] == was or (old self).should_clear(was.invoice, limits)
    }

    invariant every done in 0..at { has_had_its_turn(old self, @entries, done, limits) }
    invariant every done in 0..at {
      is_copy(@entries, done)
        or not (@entries[done].is_held() and @should_clear(@entries[done].invoice, limits))
    }

    if @is_ready(at, limits) { @settle(at, authority, day) }
  }
}

fn Order.settle(edit self, at: Int, authority: Authority, day: Day) {
  proved require 0 <= at < @entries.size and @entries[at].is_held()
  proved require if authority.limits() is some(limits) {
    not is_copy(@entries, at) and @should_clear(@entries[at].invoice, limits)
  }

  claim every item in 0..@lines.size {
    @entries.sum(entry => entry.used_units(item))
      >= (old @entries).sum(entry => entry.used_units(item))
  }

  payments = List.filled_by(@lines.size, item => @payment(at, item, authority))
  is_for_copy = @is_copy_at(at)
  @entries[at].settlement = Settlement { day, authority, payments, is_for_copy }
}

fn Order.payment(self, at: Int, item: Int, authority: Authority) -> Payment {
  billed = @entries[at].invoice.lines[item]
  supported = @support(at, item)
  match authority {
    :automatic(_) | :price_accepted(_) | :person(:pay_as_billed) => Payment {
      line: billed,
      supported,
    }
    :person(:pay_what_matches) => {
      price = min(billed.price, @lines[item].price)
      Payment { line: Line { units: supported, price }, supported }
    }
    :person(:cancel) => Payment { line: Line { ..billed, units: 0 }, supported: 0 }
  }
}

// A person's decisions

// Pays the holds that would clear under the tolerances in force, if the one on price were 2.0%.
pub fn Order.accept_prices(edit self, in_force: Tolerances, day: Day) {
  spec widened = two_percent_on_price(in_force)
  claim @is_checked(widened)
  claim only_settled(old @entries, @entries, Authority.price_accepted(in_force), day)
  claim every at in 0..@entries.size { has_had_its_turn(old self, @entries, at, widened) }
  claim if (old self).is_checked(in_force) { @is_checked(in_force) }

  // The harm: it pays nothing that would have stayed on hold at any price.
  claim every at, was in old @entries {
    @entries[at] == was or (old self).should_clear(was.invoice, widened)
  }

  @settle_matches(in_force.accepting_prices(), :price_accepted(in_force), day)
}

pub fn Order.has_prices_to_accept(self, in_force: Tolerances) -> Bool {
  claim result == not @is_checked(two_percent_on_price(in_force))

  any at in 0..@entries.size { @is_ready(at, in_force.accepting_prices()) }
}

// Settles a hold on a person's word. An invoice that's already settled is left as it is.
pub fn Order.rule(edit self, at: Int, ruling: Ruling, day: Day) {
  require 0 <= at < @entries.size
  claim if not old @entries[at].is_held() { identical(self, old self) }
  claim only_ruled(old @entries, @entries, at, ruling, day)

  // The harm: whatever becomes of a copy, the real invoices have as many units left to match.
  claim if is_copy(@entries, at) {
    every item in 0..@lines.size { @unpaid(item) == (old self).unpaid(item) }
  }

  // A supplier isn't paid short. Unless the invoice is canceled or is a copy, each billed unit is
  // matched and paid for if there's a received one left for it.
  claim if old @entries[at].is_held() and ruling != :cancel and not is_copy(@entries, at) {
    every item, billed in @entries[at].invoice.lines {
      @entries[at].supported_units(item) == min(billed.units, (old self).unpaid(item))
    }
  }

  if @entries[at].is_held() { @settle(at, :person(ruling), day) }
}
