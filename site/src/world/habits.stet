// How the sites and the suppliers really behave. The console's forecasts never read this file.
import ../rules/papers { Day }
import ./calendar
import ./cast { Site, Supplier }

// What changes during the quarter. The team leader hears of each on the Monday that it starts.
pub table Change | week: Int | news: Str {
  reno_slows     | 3         | "Reno's receiving clerk has left, and nobody has been hired yet."
  prices_rise    | 5         | "Corvus and Ferris have added a small surcharge that isn't on our orders."
  laredo_scans   | 7         | "Laredo now scans its deliveries at the dock."
  tacoma_moves   | 9         | "Tacoma is moving to a new building, and paperwork is going astray."
  prices_settle  | 10        | "Corvus and Ferris have dropped their surcharge."
  rush           | 11        | "Buyers are spending what's left of their budgets. Expect more invoices."
}

fn Change.has_come(self, day: Day) -> Bool { calendar.week_of(day) >= @week }

// A site takes from `fastest` to `slowest` days to report, and never reports a share that's `lost`.
pub data Reporting { fastest: Int, slowest: Int, lost: F64 }

pub fn reporting(site: Site, day: Day) -> Reporting {
  (fastest, slowest, lost) = match site {
    :reno if Change.reno_slows.has_come(day) => (3, 9, 0.10)
    :reno => (0, 2, 0.04)
    :tacoma if Change.tacoma_moves.has_come(day) => (1, 5, 0.40)
    :tacoma => (1, 4, 0.04)
    :joliet => (2, 6, 0.14)
    :savannah => (1, 9, 0.05)
    :laredo if Change.laredo_scans.has_come(day) => (0, 2, 0.02)
    :laredo => (5, 9, 0.06)
    :purchasing => (2, 7, 0.12)
  }

  Reporting { fastest, slowest, lost }
}

// What a supplier adds to all of its prices, in tenths of a percent.
pub fn surcharge(supplier: Supplier, day: Day) -> Int {
  is_in_force = Change.prices_rise.has_come(day) and not Change.prices_settle.has_come(day)
  if is_in_force and supplier is :corvus | :ferris { 8 } else { 0 }
}

pub fn orders_a_day(day: Day) -> Int {
  if Change.rush.has_come(day) { 12 } else { 9 }
}

expect reporting(:reno, 9).slowest == 2 and reporting(:reno, 10).slowest == 9
expect [19, 20, 44, 45].map(day => surcharge(:corvus, day)) == [0, 8, 8, 0]
