// Helpers that read figures back from the page.
import test_tabs { BrowserTab, css }

pub fn number_in(text: Str) -> Int {
  var digits = ""
  for c in text.chars {
    if c.is_digit() { digits.push_char(c) }
  }

  digits.to_int() else panic("there's no number in the text")
}

pub fn numbers(tab: BrowserTab, selector: Str) -> List<Int> {
  tab.texts(css(selector)).map(text => number_in(text))
}

// The holds that need a call, those likely to clear, missed discounts and overpayments.
pub fn figures(tab: BrowserTab) -> List<Int> { numbers(tab, ".figure") }
