import test_tabs { BrowserTab, css }
import ../office/samples { apr_12 }
import ./playing { open_suppliers }
import ./reading { figures, number_in }

with test_tabs

// The last cell of each, which has the button, is left out.
fn rows(tab: BrowserTab) -> List<List<Text>> {
  cells = tab.texts(css("tbody tr > *"))
  List.filled_by(cells.size / 7, at => cells[at * 7..at * 7 + 6].map(cell => cell))
}

test "each supplier has a row, and the totals stay last when they're sorted" {
  totals: List<Text> = ["Total", "$508,542", "$52,318", "$54,288", "$3,433", "$1,535"]
  tab = open_suppliers(apr_12)
  expect tab.texts(css("thead th"))
    == ["Supplier", "Not overdue", "1–10 days", "11–20 days", "Over 20 days", "Late fees", "Prices"]
  expect rows(tab).map(row => row[0])
    == Supplier.all.map(supplier => Text(supplier.label)) + ["Total"]
  expect rows(tab)[1] == ["Brightline Electric", "$77,885", "$11,180", "$25,233", "$3,433", "$680"]
  expect rows(tab)[6] == totals

  tab.click(css("thead button", text: "Late fees"))
  expect rows(tab)[5][0] == "Brightline Electric" and rows(tab)[6] == totals
}

test "the totals follow the clock, and end with the whole backlog and the quarter's fees" {
  tab = open_suppliers(64)
  tab.click("Next day")
  totals = rows(tab)[6][1..].map(cell => number_in(cell))

  // Each of the three overdue sums is rounded to a dollar by itself.
  expect (totals[1..4].sum() - 463_554).abs() <= 1
  expect totals[4] == 11_183 and figures(tab)[4] == 11_183
}
