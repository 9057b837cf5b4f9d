// What happens to a save that can't be read.
import test_tabs { css, open_tab }
import ./reading { open_saved }

with test_tabs

const notice = "Your saved quarter couldn't be read, so this is a new one"
const cut_short = `{"seed": 6, "today": 4`

test "an unreadable save is announced until the first step, and its text is kept" {
  tab = open_saved(cut_short)
  expect tab.texts(css(".today strong")) == ["Mon, Mar 1"] and tab.has_text(css("main"), notice)
  tab.click("Next day")
  expect not tab.has_text(css("main"), notice)
  tab.reload()
  expect tab.texts(css(".today strong")) == ["Tue, Mar 2"] and not tab.has_text(css("main"), notice)
  expect tab.stored(:local, "quarter.unread") == cut_short
}

test "a new visitor isn't told that a save was lost" {
  expect not open_tab("/").has_text(css("main"), notice)
}
