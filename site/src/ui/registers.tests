import test_tabs { BrowserTab, css, open_tab, role }
import ../office/diary { Diary }
import ./reading { figures, numbers }

with test_tabs

// Where the invoice in the table's first row is filed.
fn first_place(tab: BrowserTab, books: ledger.Ledger) -> Place {
  number = numbers(tab, "tbody .link")[0]
  books.places_where(entry => entry.invoice.number == number)[0]
}

test "the two lists have as many holds as the figures say" {
  tab = open_tab("/")
  expect tab.has_text(role(:tabpanel), "of {figures(tab)[0]}")
  tab.click(role(:tab, "Likely to clear alone"))
  expect tab.has_text(role(:tabpanel), "of {figures(tab)[1]}")
  expect numbers(tab, "tbody tr > :nth-child(5)").all(chance => 50 <= chance < 100)
}

test "the first hold listed has its own figures, and is called that day" {
  seen = Diary {}.replay().office
  tab = open_tab("/")
  place = first_place(tab, seen.books)
  invoice = seen.books.entry(place).invoice
  supplier = seen.deals[place.order].supplier
  cents = invoice.lines.sum(line => line.units * line.price)
  expect tab.texts(css("tbody tr > *"))[5..8] == [
    dollars(cents),
    dollars(cents * supplier.discount / 100),
    calendar.date(invoice.arrived_on + supplier.days),
  ]

  tab.click("Next day")
  expect tab.has_text(css(".calls"), "INV-{invoice.number}")
}

test "a settled invoice shows the tolerances that it cleared under, not today's" {
  seen = Diary {}.replay().office
  tab = open_tab("/")
  tab.type("Price above the order", "0")
  tab.click("Apply")
  tab.click(role(:tab, "Settled"))
  invoice = seen.books.entry(first_place(tab, seen.books)).invoice
  expect tab.texts(css("tbody tr > *"))[2..6]
    == ["Matched", "Mar 1", "{-invoice.arrived_on}", dollars(invoice.amount())]
  tab.click("INV-{invoice.number}")
  expect tab.has_text(css(".verdict"), "then in force: 0.3% on price and 0.0% on units")
}
