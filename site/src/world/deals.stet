// Invents a quarter's purchases from a seed, with the day on which each paper will arrive.
import random { Rng }
import ../rules/papers { Day, Invoice }
import ../rules/tolerances { Line, Units }
import ./calendar
import ./cast { Product, Site, Supplier }
import ./habits

// `reported_on` is none if the warehouse won't report the delivery until somebody calls.
pub data Delivery { day: Day, units: List<Units>, reported_on: Day? }
  where (reported_on else day) >= day

// The whole truth about one purchase. `filed_on` is none if Purchasing has mislaid the order.
pub data Deal {
  supplier: Supplier,
  warehouse: Site,
  products: List<Product>,
  lines: List<Line>,
  placed_on: Day,
  filed_on: Day?,
  deliveries: List<Delivery> = [],
  invoices: List<Invoice> = [],
}

pub fn invent(seed: Int) -> List<Deal> {
  var rng = random.new(seed), all = List<Deal>(), number = 4000
  for day in calendar.first_day..calendar.quarter_days {
    for _ in 0..habits.orders_a_day(day) { all.push(invent_deal(edit rng, day)) }
  }

  for edit deal in all {
    for edit invoice in deal.invoices {
      number += 1
      invoice.number = number
    }
  }

  all
}

fn invent_deal(edit rng: Rng, placed_on: Day) -> Deal {
  parts = [1, 1, 1, 2, 2, 3][rng.below(6)]
  var deal = place_order(edit rng, placed_on, parts)
  var day = placed_on + rng.between(1, 2)
  for part in 0..parts {
    shipped = deal.lines.map(line => {
      Line { ..line, units: line.units * (part + 1) / parts - line.units * part / parts }
    })

    ship(edit rng, edit deal, shipped, day)
    day += rng.between(2, 5)
  }

  // Now and then, a supplier sends its last invoice again under a new number.
  if rng.chance(0.04) {
    last = copy deal.invoices[parts - 1]
    deal.invoices.push(Invoice { ..last, arrived_on: last.arrived_on + rng.between(2, 6) })
  }

  deal
}

// Larger orders are the ones that come in several parts.
fn place_order(edit rng: Rng, placed_on: Day, parts: Int) -> Deal {
  supplier = Supplier.all[rng.below(Supplier.all.size)]
  warehouse = cast.warehouses[rng.below(cast.warehouses.size)]
  catalog = Product.all.filter(product => product.supplier == supplier)
  products = rng.sample(catalog, rng.between(1, 3))
  budget = rng.between(4000, 9000) * 100 * parts / products.size
  lines = products.map(product => {
    dozens = 2 + rng.between(budget / 2, budget) / product.price / 12
    Line { units: dozens * 12, price: product.price }
  })

  // An order that's placed by phone reaches the system later.
  is_by_phone = rng.chance(0.2)
  filed_on = if is_by_phone {
    report_day(edit rng, :purchasing, placed_on)
  } else {
    some(placed_on)
  }

  Deal { supplier, warehouse, products, lines, placed_on, filed_on }
}

fn ship(edit rng: Rng, edit deal: Deal, shipped: [Line], day: Day) {
  missing = slip(edit rng, small: 0.09, large: 0.03)
  var units: List<Units> = shipped.map(line => line.units)
  short_item = rng.below(units.size)
  units[short_item] -= (units[short_item] * missing).ceil_div(1000)
  reported_on = report_day(edit rng, deal.warehouse, day)
  deal.deliveries.push(Delivery { day, units, reported_on })

  markup = habits.surcharge(deal.supplier, day) + slip(edit rng, small: 0.16, large: 0.06)
  lines = shipped.map(line => Line { ..line, price: line.price + line.price * markup / 1000 })
  arrived_on = day + rng.between(0, 2)
  deal.invoices.push(Invoice { number: 0, arrived_on, delivered_on: day, lines })
}

// The size of a supplier's mistake in tenths of a percent, given the chance of each kind.
fn slip(edit rng: Rng, small: F64, large: F64) -> Int {
  roll = rng.float()
  if roll < large { return rng.between(20, 80) }
  if roll < large + small { min(rng.between(2, 16), rng.between(2, 16)) } else { 0 }
}

// The mean of two draws makes a middling lag likelier than an extreme one.
fn report_day(edit rng: Rng, site: Site, day: Day) -> Day? {
  habit = habits.reporting(site, day)
  if rng.chance(habit.lost) { return none }
  both = rng.between(habit.fastest, habit.slowest) + rng.between(habit.fastest, habit.slowest)
  day + (both + rng.below(2)) / 2
}
