// The papers that are filed under an order. Each has one line for each line of the order, in the
// same place, with no units where it doesn't cover that item.
import ./tolerances { Line, Tolerances, Units }

// Days are working days, counted from the first of the quarter.
pub type Day = Int

// A warehouse's report of one delivery, which may be only part of the order.
pub data Receipt { delivered_on: Day, reported_on: Day, units: List<Units> }

pub fn Receipt.units_of(self, item: Int) -> Units {
  claim result == if 0 <= item < @units.size { @units[item] } else { 0 }

  @units.get(item) else 0
}

// `delivered_on` is the day of the delivery that the supplier says it's billing for.
pub data Invoice { number: Int, arrived_on: Day, delivered_on: Day, lines: List<Line> }

pub fn Invoice.amount(self) -> Int { @lines.sum(line => line.amount()) }

// What a person can decide about an invoice that doesn't match.
pub type Ruling = pay_as_billed | pay_what_matches | cancel

// The first two have the tolerances that were in force.
pub type Authority = automatic(Tolerances) | price_accepted(Tolerances) | person(Ruling)

// What an invoice has to be within, to be settled on this authority. A ruling needs no match.
pub fn Authority.limits(self) -> Tolerances? {
  match self {
    :automatic(limits) => limits
    :price_accepted(limits) => limits.accepting_prices()
    :person(_) => none
  }
}

// `supported` is how many of the paid units were each given a received unit of their own.
pub data Payment { line: Line, supported: Units } where supported <= line.units

// `is_for_copy` is true if an earlier invoice bills for the same delivery.
pub data Settlement { day: Day, authority: Authority, payments: List<Payment>, is_for_copy: Bool }

pub fn Settlement.amount(self) -> Int { @payments.sum(payment => payment.line.amount()) }

// An invoice is on hold until it has a settlement.
pub data Entry { invoice: Invoice, settlement: Settlement? = none }

pub fn Entry.is_held(self) -> Bool { @settlement is none }

pub spec fn Entry.was_settled(self, authority: Authority, day: Day) -> Bool {
  @settlement is some(settled) and settled.authority == authority and settled.day == day
}

// The order's claims count units by this, so it has a claim of its own.
pub fn Entry.paid_units(self, item: Int) -> Units {
  claim result
    == if @settlement is some(done) and 0 <= item < done.payments.size {
      done.payments[item].line.units
    } else {
      0
    }

  settled = @settlement else return 0
  settled.payments.get(item)?.line.units else 0
}

// What's paid on a copy buys nothing, so it uses up none of the order's units.
pub fn Entry.used_units(self, item: Int) -> Units {
  claim result
    == if @settlement is some(done) and not done.is_for_copy { @paid_units(item) } else { 0 }

  if @settlement?.is_for_copy == true { 0 } else { @paid_units(item) }
}

pub fn Entry.supported_units(self, item: Int) -> Units {
  claim result <= @paid_units(item)
  claim result
    == if @settlement is some(done) and 0 <= item < done.payments.size {
      done.payments[item].supported
    } else {
      0
    }

  settled = @settlement else return 0
  settled.payments.get(item)?.supported else 0
}
