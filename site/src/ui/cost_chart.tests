import test_tabs { BrowserTab, css, open_tab }
import ../office/diary { Diary, Note }
import ../office/office { Office }
import ../office/samples { apr_12 }
import ../rules/tolerances { Tolerances }
import ./playing {
  Step, open_hold, open_quarter, patience_slider, price_slider, take_step, units_slider,
}
import ./reading { figures, numbers, saved_quarter }
import ./words { dollars }

// The quarter's missed discounts, worked out from the papers and not by costs.stet.
fn audit_missed(closed: Office) -> Int {
  var cents = 0
  for id, deal in closed.deals {
    originals = deal.invoices[..deal.deliveries.size]
    for entry in closed.books.orders[id].entries {
      last_day = entry.invoice.arrived_on + deal.supplier.days
      was_in_time = entry.settlement is some(settled) and settled.day <= last_day
      if 0 <= last_day < 65 and not was_in_time and originals.has(entry.invoice) {
        cents += entry.invoice.amount() * deal.supplier.discount / 100
      }
    }
  }

  cents
}

// What was paid before this day, less what the goods that it bought were worth.
fn audit_overpaid(closed: Office, day: Int) -> Int {
  var cents = 0
  for id, deal in closed.deals {
    settled = closed.books.orders[id].entries.filter_map(entry => entry.settlement)
    earlier = settled.filter(settlement => settlement.day < day)
    cents += earlier.sum(settlement => settlement.amount())
    for item, agreed in deal.lines {
      paid = earlier.sum(settlement => settlement.payments[item].line.units)
      cents -= min(paid, deal.deliveries.sum(delivery => delivery.units[item])) * agreed.price
    }
  }

  cents
}

// The fees that each of the quarter's evenings brought, on the sum that's owed in the end.
fn audit_late_fees(closed: Office) -> Int {
  var cents = 0
  for id, deal in closed.deals {
    originals = deal.invoices[..deal.deliveries.size]
    for entry in closed.books.orders[id].entries {
      if not originals.has(entry.invoice) { continue }
      owed = entry.settlement?.amount() else entry.invoice.amount()
      for evening in 0..(entry.settlement?.day else 65) {
        age = evening - entry.invoice.arrived_on
        if age >= 20 and age % 5 == 0 { cents += owed / 200 }
      }
    }
  }

  cents
}

fn audit(take notes: List<Note>) -> (Int, Int, Int) {
  closed = Diary { today: 65, notes }.replay().office
  (
    audit_missed(closed),
    audit_overpaid(closed, 65) - audit_overpaid(closed, 0),
    audit_late_fees(closed),
  )
}

test "the figures and the chart agree with an audit of the whole quarter" with test_tabs {
  loosen = Note { day: 0, decision: :tolerate(Tolerances { price: 10, quantity: 15 }) }
  (missed, overpaid, late_fees) = audit([loosen])
  untouched = audit([])
  yardstick = untouched.0 + untouched.1 + untouched.2

  tab = open_tab("/")
  tab.type(price_slider, "10")
  tab.type(units_slider, "15")
  tab.click("Apply")
  for _ in 0..13 { tab.click("Next week") }

  expect figures(tab)[2..] == [(missed + 50) / 100, (overpaid + 50) / 100, (late_fees + 50) / 100]
  saved = dollars(yardstick - missed - overpaid - late_fees)
  expect tab.texts(css(".comparison")) == ["{saved} less than if you'd changed nothing."]

  top = numbers(tab, ".level")[4] * 100_000
  for (shape, cents) in [
    ("polygon.missed", missed),
    ("polygon.overpaid", missed + overpaid),
    ("polygon.late", missed + overpaid + late_fees),
    ("svg[role=img] polyline", yardstick),
  ] {
    expect cents <= top
    expect (tab.attribute(css(shape), "points") else "").contains(" 260,{170 - cents * 170 / top}")
  }
}

const the_same = "The same as if you'd changed nothing."

fn sentence(tab: BrowserTab) -> Text { tab.texts(css(".comparison"))[0] }

type Change = pay_a_copy | accept_prices | loosen | loosen_and_step | patience

test "a decision shows in the comparison at once, and after a reload" with test_tabs {
  set_time_limit(120s)
  (change, expected) = each<(Change, Str)>(
    (:pay_a_copy, "$3,957 more than if you'd changed nothing."),
    (:accept_prices, "$253 more than if you'd changed nothing."),
    (:loosen, "$1,321 more than if you'd changed nothing."),
    (:loosen_and_step, "$1,576 more than if you'd changed nothing."),
    (:patience, the_same),
  )

  tab = open_quarter(Diary { today: apr_12 })
  match change {
    :pay_a_copy => {
      open_hold(tab, 4265)
      for label in ["Pay anyway", "Pay in full", "Close"] { tab.click(label) }
    }
    :accept_prices => take_step(tab, :accept_prices)
    :loosen | :loosen_and_step => {
      tab.type(price_slider, "50")
      tab.click("Apply")
      if change == :loosen_and_step { tab.click("Next day") }
    }
    :patience => tab.type(patience_slider, "95")
  }

  expect sentence(tab) == expected
  tab.reload()
  expect sentence(tab) == expected
}

test "on the first morning, the comparison waits only until there's a difference" with test_tabs {
  tab = open_tab("/")
  expect sentence(tab) == "Run the clock to see it add up."
  take_step(tab, :patience)
  expect sentence(tab) == "Run the clock to see it add up."
  tab.type(price_slider, "50")
  tab.click("Apply")
  expect sentence(tab) == "$302 more than if you'd changed nothing."
}

// The unchanged quarter is played afresh here, so as not to rely on the page's own.
fn true_comparison(kept: Diary) -> Text {
  extra = kept.replay().costs().total() - Diary { ..kept, notes: [] }.replay().costs().total()
  if extra > 0 {
    return "{dollars(extra)} more than if you'd changed nothing."
  }

  if extra < 0 {
    return "{dollars(-extra)} less than if you'd changed nothing."
  }

  if kept.today == 0 { "Run the clock to see it add up." } else { the_same }
}

test "after any step, the comparison is with the unchanged quarter at that moment" with test_tabs {
  set_time_limit(180s)
  tab = open_tab("/")
  for step in [each(Step.all), :next_day, :next_week] {
    take_step(tab, step)
    if tab.is_visible("Close") { tab.click("Close") }
    expect sentence(tab) == true_comparison(saved_quarter(tab))
  }
}
