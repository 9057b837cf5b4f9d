// What the page says that a chance is a chance of, and what it leaves out.
import test_tabs { css, open_tab, role }
import ../office/diary { Diary }
import ../office/holds
import ./playing { open_quarter }

with test_tabs

const verdict = css(".verdict")
const unchecked = "Its prices can't be checked until the order is on file."

test "a wait for an order gives the chance that the order comes, and can't vouch for the prices" {
  tab = open_tab("/")
  tab.click("Hold 4354")
  expect tab.texts(css(".verdict strong")) == ["Likely to clear alone"]
  expect tab.has_text(verdict, "a cautious 82% chance that the order comes without a call")
  expect tab.has_text(verdict, unchecked)
}

test "a wait for a receipt gives the chance that the receipt comes, and names an older hold" {
  tab = open_tab("/")
  tab.click("Hold 4221")
  expect tab.has_text(verdict, "a cautious 93% chance that the receipt comes without a call")
  expect tab.has_text(verdict, "INV-4220 is also on hold, and may take those units first.")
  tab.click("Close")
  tab.click("Hold 4220")
  expect tab.has_text(verdict, "a cautious 89% chance that the receipt comes without a call")
  expect not tab.has_text(verdict, "also on hold")
}

test "the table says that its chance is the paper's" {
  tab = open_tab("/")
  tab.click(role(:tab, "Likely to clear alone"))
  expect tab.texts(css("thead th"))[4] == "Chance paper comes"
}

test "every hold's sheet says which paper its chance is of, and just the caveats that apply" {
  set_time_limit(120s)
  kept = each(Diary {}, Diary { seed: 6, today: 11 })
  seen = kept.replay().office
  tab = open_quarter(kept)
  for hold in holds.all(seen) {
    // A crowded lane has no room for every mark.
    if not tab.is_visible("Hold {hold.number}") { continue }
    tab.click("Hold {hold.number}")
    told = tab.texts(verdict)[0]
    tab.click("Close")

    papers = seen.books.orders[hold.place.order]
    paper = if papers.filed_on is none { "order" } else { "receipt" }
    if told.has('%') {
      chance = hold.forecast?.chance else panic("a hold with no forecast was given a chance")
      expect told.contains(" {chance}% chance that the {paper} comes without a call")
    }

    expect told.contains(unchecked) == (hold.cause == :no_order)

    var named: Int? = none, deliveries = Set<Int>()
    for entry in papers.entries[..hold.place.entry] {
      is_real = not deliveries.has(entry.invoice.delivered_on)
      deliveries.add(entry.invoice.delivered_on)
      if hold.cause == :no_receipt and is_real and entry.is_held() {
        named = named else entry.invoice.number
      }
    }

    expect told.contains("also on hold") == (named is not none)
    if named is some(number) {
      expect told.contains("INV-{number} is also on hold, and may take those units first.")
    }
  }
}
