// What the page says that a chance is a chance of, and what it leaves out.
import test_tabs { css, open_tab, role }

with test_tabs

const verdict = css(".verdict")
const unchecked = "Its prices can't be checked until the order is on file."

test "a wait for an order gives the chance that the order comes, and can't vouch for the prices" {
  tab = open_tab("/")
  tab.click("Hold 4354")
  expect tab.texts(css(".verdict strong")) == ["Likely to clear alone"]
  expect tab.has_text(verdict, "a cautious 82% chance that the order comes without a call")
  expect tab.has_text(verdict, unchecked)
}

test "a wait for a receipt gives the chance that the receipt comes, and names an older hold" {
  tab = open_tab("/")
  tab.click("Hold 4221")
  expect tab.has_text(verdict, "a cautious 93% chance that the receipt comes without a call")
  expect tab.has_text(verdict, "INV-4220 is also on hold, and may take those units first.")
  tab.click("Close")
  tab.click("Hold 4220")
  expect tab.has_text(verdict, "a cautious 89% chance that the receipt comes without a call")
  expect not tab.has_text(verdict, "also on hold")
}

test "the table says that its chance is the paper's" {
  tab = open_tab("/")
  tab.click(role(:tab, "Likely to clear alone"))
  expect tab.texts(css("thead th"))[4] == "Chance paper comes"
}
