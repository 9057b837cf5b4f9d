import json
import test_tabs { BrowserTab, css, open_tab, role, wait }
import ./reading { open_quarter }

with test_tabs

// Each way that the page moves a quarter on.
pub type Step =
  | next_day
  | next_week
  | tick
  | apply
  | patience
  | call_first
  | pay_anyway
  | assign
  | statements
  | accept_prices

pub fn take_step(tab: BrowserTab, step: Step) {
  match step {
    :next_day => tab.click("Next day")
    :next_week => tab.click("Next week")
    :tick => {
      tab.click("Run")
      wait(2s)
    }
    :apply => {
      tab.type("Price above the order", "20")
      tab.click("Apply")
    }
    :patience => tab.type("Call once the chance is under", "80")
    :call_first => for label in ["Hold 4229", "Call first"] { tab.click(label) }
    :pay_anyway => for label in ["Hold 4229", "Pay anyway", "Pay in full"] { tab.click(label) }
    :statements => tab.type("Statement calls", "Ben")
    :accept_prices => {
      tab.click(role(:tab, "Suppliers"))
      for label in ["Accept prices from Dunmore Chemical", "Accept and pay"] { tab.click(label) }
    }
    :assign => {
      tab.press_in("Move Tacoma", "space")
      tab.press("left")
      tab.press("space")
    }
  }
}

test "a step from a quarter that's out of date isn't taken, and the page catches up and says so" {
  set_time_limit(300s)
  step = each(Step.all)
  newer = each(
    Diary { today: 3 },
    Diary { notes: [Note { day: 0, decision: :call_below(20) }] },
    Diary { seed: 6 },
  )

  tab = open_tab("/")
  tab.store(:local, "quarter", json.encode(newer), is_heard: false)
  take_step(tab, step)
  expect json.decode<Diary>(tab.stored(:local, "quarter") else "") == newer
  expect tab.has_text(css("body"), "Another tab had changed the quarter, so nothing was done.")
  expect not tab.has_text(css("body"), "Tolerances changed")

  // A draft of the tolerances is hers to keep, so it's left out.
  quarter = css(".today, .figures, .patience + label .reading, .desk .name")
  shown = tab.texts(quarter)
  expect tab.value("Statement calls") == ""
  tab.reload()
  expect tab.texts(quarter) == shown and shown.size == 9
}

test "whatever another tab does during a question, a yes is either carried out or answered" {
  set_time_limit(300s)
  (presses, yes) = each<(List<Text>, Text)>(
    (["Hold 4229", "Pay anyway"], "Pay in full"),
    (["Suppliers", "Accept prices from Dunmore Chemical"], "Accept and pay"),
    (["Start over", "With new invoices"], "Go back"),
  )
  newer = each(
    Diary {},
    Diary { today: 3 },
    Diary { notes: [Note { day: 0, decision: :call_below(20) }] },
    Diary { seed: 6 },
  )

  tab = open_quarter(Diary {})
  for label in presses { tab.press_in(label, "enter") }
  tab.store(:local, "quarter", json.encode(newer), is_heard: each(true, false))
  tab.click(yes)
  is_done = json.decode<Diary>(tab.stored(:local, "quarter") else "") != newer
  is_told = tab.has_text(css("body"), "Another tab had changed the quarter, so nothing was done.")
  expect is_done != is_told
  expect is_done == (newer == Diary {} or yes == "Go back")
}
