// Helpers that read figures back from the page.
import json
import test_tabs { BrowserTab, css, open_blank_tab, role, wait }
import ../office/diary { Diary, Note }

pub fn open_quarter(kept: Diary) -> BrowserTab { open_saved(json.encode(kept)) }

pub fn open_saved(text: Str) -> BrowserTab {
  tab = open_blank_tab()
  tab.store(:local, "quarter", text)
  tab.visit("/")
  tab
}

pub fn saved_notes(tab: BrowserTab) -> List<Note> {
  json.decode<Diary>(tab.stored(:local, "quarter") else "").notes
}

pub fn number_in(text: Str) -> Int {
  var digits = ""
  for c in text.chars {
    if c.is_digit() { digits.push_char(c) }
  }

  digits.to_int() else panic("there's no number in the text")
}

pub fn numbers(tab: BrowserTab, selector: Str) -> List<Int> {
  tab.texts(css(selector)).map(text => number_in(text))
}

// The holds that need a call, those likely to clear, missed discounts, overpayments and late fees.
pub fn figures(tab: BrowserTab) -> List<Int> { numbers(tab, ".figure") }

pub fn find_settled(tab: BrowserTab, number: Int) -> List<Text> { find_row(tab, "Settled", number) }

// Opens the sheet of a hold that needs a call, which may have no room for a mark in its lane.
pub fn open_hold(tab: BrowserTab, number: Int) {
  _ = find_row(tab, "Need a call", number)
  tab.click(css("tbody .link"))
}

// Narrows a table to one invoice, and returns the cells of its row.
pub fn find_row(tab: BrowserTab, register: Str, number: Int) -> List<Text> {
  tab.click(role(:tab, register))
  tab.type(css("input[type=search]"), "{number}")
  wait(1s)
  tab.texts(css("tbody tr > *"))
}
