// How far one invoice line may stray from its order and its receipts, and still be paid.

pub type Cents = Int where it >= 0
pub type Units = Int where it >= 0

// A share in tenths of a percent, so 15 is 1.5%. A tolerance of 100% would match anything.
pub type Permille = Int where 0 <= it < 1000

// `price` is how far a unit's price may be above the order's. `quantity` is the share of a line's
// units that may have no receipt to support them.
pub data Tolerances { price: Permille, quantity: Permille }

// A line of an order or of an invoice. The price is for one unit.
pub data Line { units: Units, price: Cents }

pub fn Line.amount(self) -> Int { @units * @price }

pub fn Tolerances.allows_price(self, billed: Line, agreed: Cents) -> Bool {
  billed.units == 0 or (billed.price - agreed) * 1000 <= agreed * @price
}

pub fn Tolerances.allows_quantity(self, billed: Line, supported: Int) -> Bool {
  (billed.units - supported) * 1000 <= billed.units * @quantity
}

pub fn Tolerances.allows(self, billed: Line, agreed: Cents, supported: Units) -> Bool {
  // An honest line is never held, and a line with nothing behind it is never passed.
  claim if billed.price <= agreed and billed.units <= supported { result }
  claim if billed.units > 0 and supported == 0 { not result }

  // With no tolerance, not a cent too much gets through.
  claim if result and @price == 0 and @quantity == 0 {
    billed.units * billed.price <= supported * agreed
  }

  @allows_price(billed, agreed) and @allows_quantity(billed, supported)
}

// What "Accept prices" goes by: up to 2.0% on price, and the same tolerance on units.
pub fn Tolerances.accepting_prices(self) -> Tolerances { Tolerances { ..self, price: 20 } }
