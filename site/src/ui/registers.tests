import test_tabs { BrowserTab, css, open_tab, role }
import ../office/diary { Diary, Note }
import ../office/holds
import ../world/cast { Supplier }
import ./playing { open_quarter, price_slider }
import ./reading { figures, find_settled, numbers }

with test_tabs

// Where the invoice in the table's first row is filed.
fn first_place(tab: BrowserTab, books: ledger.Ledger) -> Place {
  number = numbers(tab, "tbody .link")[0]
  books.places_where(entry => entry.invoice.number == number)[0]
}

test "the two lists have as many holds as the figures say" {
  tab = open_tab("/")
  expect tab.has_text(role(:tabpanel), "of {figures(tab)[0]}")
  tab.click(role(:tab, "Likely to clear alone"))
  expect tab.has_text(role(:tabpanel), "of {figures(tab)[1]}")
  expect numbers(tab, "tbody tr > :nth-child(5)").all(chance => 50 <= chance < 100)
}

test "the first hold listed has its own figures, and is called that day" {
  seen = Diary {}.replay().office
  tab = open_tab("/")
  place = first_place(tab, seen.books)
  invoice = seen.books.entry(place).invoice
  supplier = seen.deals[place.order].supplier
  cents = invoice.lines.sum(line => line.units * line.price)
  expect tab.texts(css("tbody tr > *"))[5..8] == [
    dollars(cents),
    dollars(cents * supplier.discount / 100),
    calendar.date(invoice.arrived_on + supplier.days),
  ]

  tab.click("Next day")
  expect tab.has_text(css(".calls"), "INV-{invoice.number}")
}

test "a settled invoice shows the tolerances that it cleared under, not today's" {
  seen = Diary {}.replay().office
  tab = open_tab("/")
  tab.type(price_slider, "0")
  tab.click("Apply")
  tab.click(role(:tab, "Settled"))
  place = first_place(tab, seen.books)
  invoice = seen.books.entry(place).invoice
  earned = invoice.amount() * seen.deals[place.order].supplier.discount / 100
  expect tab.texts(css("tbody tr > *"))[2..6]
    == ["Matched", "Mar 1", "{-invoice.arrived_on}", dollars(invoice.amount() - earned)]
  tab.click("INV-{invoice.number}")
  expect tab.has_text(css(".verdict"), "then in force: 0.3% on price and 0.0% on units")
}

test "a likely hold's row has its forecast" {
  seen = Diary {}.replay().office
  tab = open_tab("/")
  tab.click(role(:tab, "Likely to clear alone"))
  held = holds.all(seen)
  for at, number in numbers(tab, "tbody .link") {
    forecast = held.first_where(hold => hold.number == number)?.forecast else panic("no forecast")
    expected_on = forecast.expected_on else panic("no day is expected")
    expect numbers(tab, "tbody tr > :nth-child(5)")[at] == forecast.chance
    expect tab.texts(css("tbody tr > :nth-child(6)"))[at].ends_with(calendar.date(expected_on))
  }
}

test "an invoice that was paid late and dear can be found, with what each fault cost" {
  seen = Diary {}.replay().office
  late = holds.all(seen).filter(hold => hold.cause == :price and hold.offer.last_day < 0)[0]
  deal = seen.deals[late.place.order]
  var fair = 0
  for item, line in seen.books.entry(late.place).invoice.lines {
    fair += line.units * deal.lines[item].price
  }

  tab = open_tab("/")
  for label in ["Hold {late.number}", "Pay anyway", "Pay in full", "Close"] { tab.click(label) }
  missed = late.amount * deal.supplier.discount / 100
  expect find_settled(tab, late.number)[5..]
    == [dollars(late.amount), "$0", dollars(missed), dollars(late.amount - fair), "$0"]
}

test "a hold that's to be called first is marked, and heads the list" {
  held = holds.all(Diary {}.replay().office).filter(hold => hold.cause == :price)
  chosen = held.first_where(hold => hold.offer.left_on(0) == 0) else panic("no discount is gone")
  tab = open_tab("/")
  expect tab.count(css("tbody .badge")) == 0
  for label in ["Hold {chosen.number}", "Call first", "Close"] { tab.click(label) }
  expect numbers(tab, "tbody .link")[0] == chosen.number
  expect tab.texts(css("tbody .badge")) == ["First"]
}

test "a likely hold is marked if its paper is expected after its discount's last day" {
  // That's rare, and this quarter has one on its second day.
  kept = Diary { seed: 3, today: 1, notes: [Note { day: 1, decision: :call_below(5) }] }
  tab = open_quarter(kept)
  tab.click(role(:tab, "Likely to clear alone"))
  held = holds.all(kept.replay().office)
  marks = tab.texts(css("tbody tr > :nth-child(6)")).map(cell => cell.starts_with("Too late"))
  expect marks.has(true) and marks.has(false)
  for at, number in numbers(tab, "tbody .link") {
    hold = held.first_where(hold => hold.number == number) else panic("it isn't on hold")
    expected_on = hold.forecast?.expected_on else panic("no day is expected")
    expect marks[at] == (1 <= hold.offer.last_day < expected_on)
  }
}

test "all ten of Settled's columns fit a 1,000 px window, however it's sorted" {
  set_time_limit(120s)

  // "Price accepted" is the longest outcome, and a scroll bar may take 17 px of the window.
  accepted = Supplier.all.map(supplier => Note { day: 50, decision: :accept_prices(supplier) })
  (notes, width) = each((List<Note>(), 1000), (accepted, 983))
  tab = open_quarter(Diary { today: 50, notes })
  tab.resize(width, 800)
  tab.click(role(:tab, "Settled"))
  headings = tab.texts(css("thead th"))
  expect headings.size == 10 and fits_sideways(tab)
  for heading in headings {
    for _ in 0..2 {
      tab.click(css("thead button", text: heading))
      expect fits_sideways(tab)
    }
  }
}

fn fits_sideways(tab: BrowserTab) -> Bool {
  (frame, last) = (tab.bounding_box(css(".settled")), tab.bounding_box(css("thead th:last-child")))
  last.x + last.width <= frame.x + frame.width
    and not tab.overflows_horizontally(css(".settled"))
    and not tab.overflows_horizontally(css("html"))
}
