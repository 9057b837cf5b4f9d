part of order

// The terms that the claims about orders are written in. None of this runs, and it's worded apart
// from order.stet, so as to check it.

// Matching

// The units that were ordered and received, and not yet paid for on a real invoice. This is worded
// apart from `free`, so as to check it.
spec fn Order.unpaid(self, item: Int) -> Int {
  require 0 <= item < @lines.size

  received = @receipts.sum(receipt => receipt.units_of(item))
  used = @entries.sum(entry => entry.used_units(item))
  max(0, min(@lines[item].units, received) - used)
}

// Every line is cheap enough, and enough of its units were ordered, received and not yet paid for.
spec fn Order.should_clear(self, invoice: Invoice, limits: Tolerances) -> Bool {
  @filed_on is not none and every item in 0..@lines.size {
    billed = invoice.lines[item]
    @unpaid(item) * 1000 >= billed.units * (1000 - limits.quantity)
      and (billed.units == 0 or billed.price * 1000 <= @lines[item].price * (1000 + limits.price))
  }
}

// No invoice is on hold that these tolerances would pass, unless it's billed twice.
pub spec fn Order.is_checked(self, limits: Tolerances) -> Bool {
  every at, entry in @entries {
    is_copy(@entries, at) or not (entry.is_held() and @should_clear(entry.invoice, limits))
  }
}

spec fn has_had_its_turn(was: Order, after: [Entry], at: Int, limits: Tolerances) -> Bool {
  require 0 <= at < was.entries.size and after.size == was.entries.size

  is_copy(was.entries, at)
    or not (after[at].is_held() and was.should_clear(was.entries[at].invoice, limits))
    or after[..at] != was.entries[..at]
}

// What "Accept prices" has to go by. This is worded apart from `Tolerances.accepting_prices`, so as
// to check it.
pub spec fn two_percent_on_price(in_force: Tolerances) -> Tolerances {
  Tolerances { ..in_force, price: 20 }
}

// If the invoice cleared automatically or had its price accepted, it was paid as billed, and no
// line was too dear or had too few received units behind it. This is worded apart from
// `Tolerances.allows` and `Authority.limits`, so as to check them.
spec fn is_justified(entry: Entry, ordered: [Line]) -> Bool {
  settled = entry.settlement else return true
  limits = match settled.authority {
    :automatic(in_force) => in_force
    :price_accepted(in_force) => two_percent_on_price(in_force)
    :person(_) => return true
  }

  settled.payments.size == ordered.size and every item, paid in settled.payments {
    entry.invoice.lines.get(item) == paid.line
      and paid.supported * 1000 >= paid.line.units * (1000 - limits.quantity)
      and (paid.line.units == 0
        or paid.line.price * 1000 <= ordered[item].price * (1000 + limits.price))
  }
}

spec fn took_a_risk(entry: Entry) -> Bool {
  settled = entry.settlement else return false
  match settled.authority {
    :automatic(limits) | :price_accepted(limits) => limits.quantity > 0
    :person(ruling) => ruling == :pay_as_billed
  }
}

// Copies

// An invoice that was filed earlier, held or settled, bills for the same delivery. This is worded
// apart from `is_copy_at`, so as to check it.
pub spec fn is_copy(entries: [Entry], at: Int) -> Bool {
  any earlier in 0..at {
    entries[earlier].invoice.delivered_on == entries[at].invoice.delivered_on
  }
}

spec fn is_unpaid_or_paid_anyway(entry: Entry) -> Bool {
  settled = entry.settlement else return true
  :person(ruling) = settled.authority else return false
  ruling == :pay_as_billed or every paid in settled.payments { paid.line.units == 0 }
}

// What's paid

spec fn follows_its_ruling(entry: Entry, ordered: [Line]) -> Bool {
  settled = entry.settlement else return true
  :person(ruling) = settled.authority else return true
  settled.payments.size == ordered.size and every item, paid in settled.payments {
    entry.invoice.lines.get(item) is some(billed) and match ruling {
      :pay_as_billed => paid.line == billed
      :cancel => paid.line.units == 0
      :pay_what_matches => paid.line.units == 0
        or (paid.supported == paid.line.units
          and paid.line.price == min(billed.price, ordered[item].price))
    }
  }
}

spec fn is_within_its_bill(entry: Entry) -> Bool {
  settled = entry.settlement else return true
  every item, paid in settled.payments {
    entry.invoice.lines.get(item) is some(billed)
      and paid.line.units <= billed.units
      and paid.line.price <= billed.price
  }
}

// What one step may change

// Each entry is as it was, or was on hold and cleared on this day under these tolerances.
pub spec fn only_cleared(before: [Entry], after: [Entry], limits: Tolerances, day: Day) -> Bool {
  only_settled(before, after, Authority.automatic(limits), day)
}

// Each entry is as it was, or was on hold and was settled on this day on this authority.
pub spec fn only_settled(before: [Entry], after: [Entry], authority: Authority, day: Day) -> Bool {
  after.size == before.size and every at in 0..before.size {
    after[at] == before[at]
      or (before[at].is_held()
        and after[at].invoice == before[at].invoice
        and after[at].was_settled(authority, day))
  }
}

// Just this entry may have changed, and if it was on hold, this ruling settled it on this day.
pub spec fn only_ruled(
  before: [Entry],
  after: [Entry],
  ruled: Int,
  ruling: Ruling,
  day: Day,
) -> Bool {
  after.size == before.size and every at in 0..before.size {
    if at == ruled and before[at].is_held() {
      after[at].invoice == before[at].invoice
        and after[at].was_settled(Authority.person(ruling), day)
    } else {
      after[at] == before[at]
    }
  }
}
