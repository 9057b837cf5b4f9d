// Helpers that read the page and its save. Those that press its controls are in playing.tests.
import json
import test_tabs { BrowserTab, css, role, wait }
import ../office/diary { Diary, Note }

// What an open sheet says of its invoice.
pub const sentences = css(".verdict p")

pub fn saved_quarter(tab: BrowserTab) -> Diary {
  json.decode<Diary>(tab.stored(:local, "quarter") else "")
}

pub fn saved_notes(tab: BrowserTab) -> List<Note> { saved_quarter(tab).notes }

pub fn date(tab: BrowserTab) -> Text {
  [shown] = tab.texts(css(".today strong")) else panic("the page doesn't show just one date")
  shown
}

pub fn is_told_nothing_was_done(tab: BrowserTab) -> Bool {
  tab.has_text(css("body"), "Another tab had changed the quarter, so nothing was done.")
}

pub fn number_in(text: Str) -> Int {
  var digits = ""
  for c in text.chars {
    if c.is_digit() { digits.push_char(c) }
  }

  digits.to_int() else panic("there's no number in the text")
}

pub fn numbers(tab: BrowserTab, selector: Str) -> List<Int> {
  tab.texts(css(selector)).map(text => number_in(text))
}

// The holds that need a call, those likely to clear, missed discounts, overpayments and late fees.
pub fn figures(tab: BrowserTab) -> List<Int> { numbers(tab, ".figure") }

pub fn find_settled(tab: BrowserTab, number: Int) -> List<Text> { find_row(tab, "Settled", number) }

// Narrows a table to one invoice, and returns the cells of its row.
pub fn find_row(tab: BrowserTab, register: Str, number: Int) -> List<Text> {
  tab.click(role(:tab, register))
  tab.type(css("input[type=search]"), "{number}")
  wait(1s)
  tab.texts(css("tbody tr > *"))
}
