// Small deals for the office's tests, whose figures are easy to work out by hand.
import ../rules/ledger { Place }
import ../rules/papers { Day, Invoice }
import ../rules/tolerances { Cents, Line, Units }
import ../world/cast { Site }
import ../world/deals { Deal, Delivery }
import ./office { Call, Inquiry, Office }

pub const apr_12 = 30

// 100 units at $10 are ordered, delivered and billed on day 0. Alder gives 2% off until day 8.
pub fn sample(
  reported_on: Day?,
  site: Site = :reno,
  price: Cents = 1000,
  delivered: Units = 100,
) -> Deal {
  Deal {
    supplier: :alder,
    warehouse: site,
    products: [:cartons],
    lines: [Line { units: 100, price: 1000 }],
    placed_on: 0,
    filed_on: 0,
    deliveries: [Delivery { day: 0, units: [delivered], reported_on }],
    invoices: [
      Invoice { number: 1, arrived_on: 0, delivered_on: 0, lines: [Line { units: 100, price }] },
    ],
  }
}

// 200 units at $10 come in two deliveries, which are both reported on day 0. Three invoices come
// that day: one for the first delivery at $10.50, one for the second at $10.10, and a copy of that.
pub fn billed_twice() -> Deal {
  Deal {
    ..sample(0),
    lines: [Line { units: 200, price: 1000 }],
    deliveries: [-2, -1].map(day => Delivery { day, units: [100], reported_on: 0 }),
    invoices: [(1, -2, 1050), (2, -1, 1010), (3, -1, 1010)].map(((number, delivered_on, price)) => {
      Invoice { number, arrived_on: 0, delivered_on, lines: [Line { units: 100, price }] }
    }),
  }
}

// It's day 0, and every site has been seen to take 2, 2 and 4 days.
pub fn seasoned(all: List<Deal>) -> Office {
  var opened = Office(all, 0)
  for edit lag in opened.lags {
    for days in [2, 2, 4] { lag.learn(:took(days)) }
  }

  opened
}

// Days pass with no calls.
pub fn idle(edit opened: Office, days: Int) {
  for _ in 0..days {
    opened.today += 1
    opened.open_mail()
  }
}

// What an ordinary call was about, and what came of it.
pub fn asked(call: Call) -> Inquiry {
  :hold(inquiry) = call.topic else panic("it was a statement call")
  inquiry
}

pub fn place_of(seen: Office, number: Int) -> Place {
  seen.books.places_where(entry => entry.invoice.number == number)[0]
}
