// Where the keyboard's focus goes when the control that had it is removed or disabled.
import test_tabs { BrowserTab, css, open_tab, wait }
import ../office/diary { Diary, QuarterDay }
import ./playing { open_quarter, price_slider }
import ./reading { figures }

with test_tabs

fn has_focus_in(tab: BrowserTab, selector: Str) -> Bool {
  tab.count(css("{selector}:focus, {selector} :focus")) == 1
}

// Presses Tab until the control has the focus, and then Enter.
fn tab_to_and_press(tab: BrowserTab, label: Str) {
  for _ in 0..60 {
    if tab.texts(css("button:focus")) == [label] { return tab.press("enter") }
    tab.press("tab")
  }

  panic("Tab doesn't reach the control")
}

test "the focus stays in the tolerances form after Apply" {
  tab = open_tab("/")
  tab.press_in(price_slider, "right")
  tab_to_and_press(tab, "Apply")
  expect tab.texts(css(".reading strong"))[0] == "0.4%" and not tab.is_visible("Apply")
  expect has_focus_in(tab, "form")
}

test "an invoice can be paid anyway with only the keyboard, and the focus stays in its sheet" {
  tab = open_tab("/")
  for label in ["INV-4167", "Pay anyway", "Pay in full"] { tab_to_and_press(tab, label) }
  expect tab.texts(css(".verdict strong")) == ["Paid anyway"] and figures(tab)[3] == 59
  expect has_focus_in(tab, ".invoice")
}

// On this day, she presses these controls in turn, and the focus should end up in `home`.
data Journey { today: QuarterDay = 0, presses: List<Text>, home: Text }

const accept = "Accept prices from Dunmore Chemical"

// Each way that a press removes or disables its own control, or the one that opened its dialog.
const journeys: List<Journey> = [
  Journey { presses: ["Apply"], home: "form" },
  Journey { presses: [price_slider], home: "form" },
  Journey { presses: ["Discard"], home: "form" },
  Journey { presses: ["INV-4167", "Call first", "Close"], home: "[role=tabpanel]" },
  Journey { presses: ["INV-4167", "Pay anyway", "Cancel"], home: ".invoice" },
  Journey { presses: ["INV-4167", "Pay anyway", "Pay in full", "Close"], home: "[role=tabpanel]" },
  Journey { presses: ["Suppliers", accept, "Cancel"], home: "tbody" },
  Journey { presses: ["Suppliers", accept, "Accept and pay"], home: "tbody" },
  Journey { presses: ["Start over", "With new invoices", "Go back"], home: ".clock" },
  Journey { today: 64, presses: ["Next day"], home: ".clock" },
  Journey { today: 64, presses: ["Next week"], home: ".clock" },
  Journey { today: 64, presses: ["Run"], home: ".clock" },
  Journey { today: 65, presses: ["Try it again", "Go back"], home: ".bulletin" },
  Journey { today: 65, presses: ["New quarter", "Go back"], home: ".bulletin" },
]

test "no press leaves the keyboard without a place, or takes it far from where it was" {
  set_time_limit(120s)
  journey = each(journeys)
  tab = open_quarter(Diary { today: journey.today })

  // The form has no buttons until a slider has moved.
  if journey.home == "form" { tab.press_in(price_slider, "right") }
  for label in journey.presses {
    tab.press_in(label, "enter")
    wait(2s)
    expect tab.count(css(":focus")) == 1
  }

  expect has_focus_in(tab, journey.home)
}

test "a sheet opens with the focus on its first button" {
  tab = open_tab("/")
  tab.press_in("INV-4167", "enter")
  expect tab.is_focused("Close")
}
