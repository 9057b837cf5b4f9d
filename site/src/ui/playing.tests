// Helpers that open the page and press its controls. Those that read it are in reading.tests.
import json
import test_tabs { BrowserTab, css, open_blank_tab, role, wait }
import ../office/diary { Diary, QuarterDay }
import ./reading { find_row }

pub const price_slider = "Price above the order"
pub const units_slider = "Units with no receipt"
pub const patience_slider = "Call once the chance is under"

pub fn open_quarter(kept: Diary) -> BrowserTab { open_saved(json.encode(kept)) }

pub fn open_saved(text: Str) -> BrowserTab {
  tab = open_blank_tab()
  tab.store(:local, "quarter", text)
  tab.visit("/")
  tab
}

pub fn open_suppliers(today: QuarterDay) -> BrowserTab {
  tab = open_quarter(Diary { today })
  tab.click(role(:tab, "Suppliers"))
  tab
}

// Saves a quarter as another tab would. A tab that's frozen doesn't hear of it.
pub fn save_from_elsewhere(tab: BrowserTab, kept: Diary, is_heard: Bool = true) {
  tab.store(:local, "quarter", json.encode(kept), is_heard: is_heard)
}

// Opens the sheet of a hold that needs a call, which may have no room for a mark in its lane.
pub fn open_hold(tab: BrowserTab, number: Int) {
  _ = find_row(tab, "Need a call", number)
  tab.click(css("tbody .link"))
}

// Each thing that she stops to think about.
pub type Thought =
  | sheet_by_mark
  | sheet_by_number
  | pay_anyway
  | accept_prices
  | same_invoices
  | new_invoices
  | price_draft
  | units_draft

pub fn begin(tab: BrowserTab, thought: Thought) {
  match thought {
    :sheet_by_mark => tab.click("Hold 4229")
    :sheet_by_number => tab.click("INV-4167")
    :pay_anyway => begin_and_press(tab, :sheet_by_mark, "Pay anyway")
    :accept_prices => {
      tab.click(role(:tab, "Suppliers"))
      tab.click("Accept prices from Dunmore Chemical")
    }
    :same_invoices => for label in ["Start over", "With the same invoices"] { tab.click(label) }
    :new_invoices => for label in ["Start over", "With new invoices"] { tab.click(label) }
    :price_draft => tab.type(price_slider, "20")
    :units_draft => tab.press_in(units_slider, "right")
  }
}

fn begin_and_press(tab: BrowserTab, thought: Thought, label: Str) {
  begin(tab, thought)
  tab.click(label)
}

// Backs out of whatever she has begun.
pub fn leave(tab: BrowserTab) {
  if tab.is_visible("Discard") { tab.click("Discard") }
  for _ in 0..tab.count(css("dialog")) { tab.press("escape") }
}

// Each way that the page moves a quarter on.
pub type Step =
  | next_day
  | next_week
  | tick
  | apply
  | patience
  | call_first
  | pay_anyway
  | assign
  | statements
  | accept_prices

pub fn take_step(tab: BrowserTab, step: Step) {
  match step {
    :next_day => tab.click("Next day")
    :next_week => tab.click("Next week")
    :tick => {
      tab.click("Run")
      wait(2s)
    }
    :apply => begin_and_press(tab, :price_draft, "Apply")
    :patience => tab.type(patience_slider, "80")
    :call_first => begin_and_press(tab, :sheet_by_mark, "Call first")
    :pay_anyway => begin_and_press(tab, :pay_anyway, "Pay in full")
    :statements => tab.type("Statement calls", "Ben")
    :accept_prices => begin_and_press(tab, :accept_prices, "Accept and pay")
    :assign => {
      tab.press_in("Move Tacoma", "space")
      tab.press("left")
      tab.press("space")
    }
  }
}
