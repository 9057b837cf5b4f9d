// Where the keyboard's focus goes when the control that had it is removed.
import test_tabs { BrowserTab, css, open_tab }
import ./reading { figures }

with test_tabs

fn has_focus_in(tab: BrowserTab, selector: Str) -> Bool {
  tab.count(css("{selector}:focus, {selector} :focus")) == 1
}

// Presses Tab until the control has the focus, and then Enter.
fn tab_to_and_press(tab: BrowserTab, label: Str) {
  for _ in 0..60 {
    if tab.texts(css("button:focus")) == [label] { return tab.press("enter") }
    tab.press("tab")
  }

  panic("Tab doesn't reach the control")
}

test "the focus stays in the tolerances form after Apply" {
  tab = open_tab("/")
  tab.press_in("Price above the order", "right")
  tab_to_and_press(tab, "Apply")
  expect tab.texts(css(".reading strong"))[0] == "0.4%" and not tab.is_visible("Apply")
  expect has_focus_in(tab, "form")
}

test "an invoice can be paid anyway with only the keyboard, and the focus stays in its sheet" {
  tab = open_tab("/")
  for label in ["INV-4167", "Pay anyway", "Pay in full"] { tab_to_and_press(tab, label) }
  expect tab.texts(css(".verdict strong")) == ["Paid anyway"] and figures(tab)[3] == 59
  expect has_focus_in(tab, ".invoice")
}
