// What the Settled table and an invoice's sheet say was paid.
import test_tabs { BrowserTab, css, open_tab }
import ../office/diary { Diary, Note, QuarterDay }
import ../office/office { Office }
import ../rules/ledger { Place }
import ./playing { open_quarter }
import ./reading { figures, find_settled, number_in, sentences }
import ./rows
import ./words { dollars, exact_dollars }

with test_tabs

const matched =
  "Every line was within the tolerances then in force: 0.3% on price and 0.0% on units."

fn open_sheet(tab: BrowserTab, number: Int) { tab.click(css("tbody .link", text: "INV-{number}")) }

test "an earned discount is taken off what's paid" {
  tab = open_tab("/")
  expect find_settled(tab, 4317)[5..] == ["$7,386", "$228", "$0", "$0", "$0"]
  expect tab.texts(css("thead th"))[5..8] == ["Paid", "Discount earned", "Discount missed"]
  open_sheet(tab, 4317)
  expect tab.texts(sentences) == [
    "$7,385.58 was paid on Mar 1. {matched}",
    "It was settled for $7,614.00, less the $228.42 discount that was earned.",
  ]
}

test "a discount is earned on its last day, and is rounded down to the cent" {
  tab = open_quarter(Diary { today: 1 })
  expect find_settled(tab, 4146)[5..8] == ["$4,433", "$137", "$0"]
  open_sheet(tab, 4146)
  expect tab.texts(sentences) == [
    "$4,432.52 was paid on Mar 1. {matched}",
    "It was settled for $4,569.60, less the $137.08 discount that was earned.",
  ]
}

test "a corrected invoice earns a share of the corrected sum" {
  tab = open_quarter(Diary { today: 39 })
  expect tab.texts(css(".calls li")).has("INV-4765 corrected by $691")
  expect find_settled(tab, 4765)[5..8] == ["$3,819", "$118", "$0"]
  open_sheet(tab, 4765)
  expect tab.texts(sentences) == [
    "$3,818.70 was paid on Apr 22, once a clerk had the supplier correct it.",
    "It was settled for $3,936.80, less the $118.10 discount that was earned.",
  ]
}

test "an invoice that's corrected too late earns nothing, and misses a share of what it billed" {
  tab = open_tab("/")
  for label in ["Hold 4113", "Call first", "Close", "Next day"] { tab.click(label) }
  expect find_settled(tab, 4113)[5..8] == ["$3,418", "$0", "$69"]
  open_sheet(tab, 4113)
  expect tab.texts(sentences) == [
    "$3,417.60 was paid on Mar 1, once a clerk had the supplier correct it.",
    "The $69 discount was missed after Feb 26.",
  ]
}

test "paying anyway earns the discount, and the overpayment is counted before it" {
  tab = open_tab("/")
  for label in ["Hold 4167", "Pay anyway", "Pay in full"] { tab.click(label) }
  expect tab.texts(sentences) == [
    "$5,437.75 was paid on Mar 1, on your say-so.",
    "It was settled for $5,548.72, less the $110.97 discount that was earned.",
  ]

  tab.click("Close")
  expect figures(tab)[3] == 59
}

test "a copy that's paid anyway earns nothing" {
  tab = open_quarter(Diary { seed: 6, today: 11 })
  for label in ["Hold 4378", "Pay anyway", "Pay in full"] { tab.click(label) }
  expect tab.texts(sentences)
    == ["$7,308.00 was paid on Mar 16, on your say-so.", "There's no discount to earn on it."]
  tab.click("Close")
  expect find_settled(tab, 4378)[5..8] == ["$7,308", "$0", "$0"]
}

// A settled invoice's sums in cents, worked out from its papers and the supplier's terms alone.
data Sums { settled: Int, earned: Int, missed: Int, late_fees: Int }

fn model(seen: Office, place: Place) -> Sums {
  entries = seen.books.orders[place.order].entries
  invoice = entries[place.entry].invoice
  done = entries[place.entry].settlement else panic("it's still on hold")
  terms = seen.deals[place.order].supplier
  is_copy = entries[..place.entry].any(other => other.invoice.delivered_on == invoice.delivered_on)
  percent = if is_copy { 0 } else { terms.discount }
  billed = invoice.lines.sum(line => line.units * line.price)
  settled = done.payments.sum(paid => paid.line.units * paid.line.price)
  var late_fees = 0
  for evening in invoice.arrived_on..done.day {
    age = evening - invoice.arrived_on
    if age >= 20 and age % 5 == 0 and not is_copy { late_fees += settled / 200 }
  }

  if done.day - invoice.arrived_on <= terms.days {
    Sums { settled, earned: settled * percent / 100, missed: 0, late_fees }
  } else {
    Sums { settled, earned: 0, missed: billed * percent / 100, late_fees }
  }
}

// A quarter in which every copy and every third hold was paid anyway on the morning of `day`.
fn hasty_quarter(seed: u32, today: QuarterDay, day: QuarterDay = 0) -> Diary {
  books = Diary { seed, today: day }.replay().office.books
  var notes = List<Note>()
  for at, place in books.holds() {
    if at % 3 == 0 or books.orders[place.order].is_copy_at(place.entry) {
      notes.push(Note { day, decision: :pay_anyway(place) })
    }
  }

  Diary { seed, today, notes }
}

test "however an invoice is settled, its row has what was really paid" (seed: u32) {
  set_time_limit(120s)
  seen = each(hasty_quarter(seed, 2), hasty_quarter(seed, 27, day: 25)).replay().office
  for row in rows.settled(seen) {
    sums = model(seen, Place { order: row.order, entry: row.entry })
    expect row.paid == sums.settled - sums.earned + sums.late_fees
    expect row.earned == sums.earned and row.missed == sums.missed
    expect row.late_fees == sums.late_fees
  }
}

test "the table and the sheet agree with the model, for each way that an invoice can end" {
  set_time_limit(120s)

  // Between them, these have every outcome, discounts both earned and missed, late fees and a
  // paid copy.
  (kept, kinds) =
    each((hasty_quarter(6, 15), 6), (Diary { today: 64 }, 4), (hasty_quarter(2, 31, day: 30), 7))
  seen = kept.replay().office
  tab = open_quarter(kept)
  var kinds_read = Set<(Text, Bool, Bool, Bool)>()
  for row in rows.settled(seen) {
    sums = model(seen, Place { order: row.order, entry: row.entry })
    kind = (row.outcome, sums.earned > 0, sums.missed > 0, sums.late_fees > 0)
    if kinds_read.has(kind) { continue }
    kinds_read.add(kind)

    paid = sums.settled - sums.earned + sums.late_fees
    number = number_in(row.invoice)
    cells = find_settled(tab, number)
    expect cells[5..8] == [dollars(paid), dollars(sums.earned), dollars(sums.missed)]
    expect cells[9] == dollars(sums.late_fees)
    open_sheet(tab, number)
    told = tab.texts(sentences)
    expect told[0].starts_with("{exact_dollars(paid)} was paid") or row.outcome == "Canceled"
    expect told[1].contains("was missed") == (sums.missed > 0)
    expect told[1].contains("was earned") == (sums.earned > 0)
    both_sums = "for {exact_dollars(sums.settled)}, less the {exact_dollars(sums.earned)} discount"
    expect told[1].contains(both_sums) == (sums.earned > 0)
    with_fees =
      "for {exact_dollars(sums.settled)}, plus {exact_dollars(sums.late_fees)} in late fees."
    expect told[2..] == if sums.late_fees > 0 { ["It was settled {with_fees}"] } else { [] }
    tab.click("Close")
  }

  expect kinds_read.size == kinds
}
