// Saving the quarter, and catching up with another tab's saves.
import test_tabs { css, open_tab }
import ./playing { Step, price_slider, save_from_elsewhere, take_step }
import ./reading { date, is_told_nothing_was_done, saved_quarter }

with test_tabs

test "the office goes on when the browser can't save, and catches up when it can" {
  tab = open_tab("/")
  tab.set_storage_full(true)
  tab.type(price_slider, "20")
  tab.click("Apply")
  tab.click("Next day")
  expect date(tab) == "Tue, Mar 2"
  tab.set_storage_full(false)
  tab.click("Next day")
  shown = tab.texts(css("main"))
  tab.reload()
  expect tab.texts(css("main")) == shown
}

test "a tab that missed another's saves doesn't put the saved quarter back" {
  tab = open_tab("/")
  save_from_elsewhere(tab, Diary { today: 20 }, is_heard: false)
  tab.click("Next day")
  tab.reload()
  expect date(tab) == "Mon, Mar 29"
}

test "a step from a quarter that's out of date isn't taken, and the page catches up and says so" {
  set_time_limit(300s)
  step = each(Step.all)
  newer = each(
    Diary { today: 3 },
    Diary { notes: [Note { day: 0, decision: :call_below(20) }] },
    Diary { seed: 6 },
  )

  tab = open_tab("/")
  save_from_elsewhere(tab, newer, is_heard: false)
  take_step(tab, step)
  expect saved_quarter(tab) == newer
  expect is_told_nothing_was_done(tab)
  expect not tab.has_text(css("body"), "Tolerances changed")

  // A draft of the tolerances is hers to keep, so it's left out.
  quarter = css(".today, .figures, .patience + label .reading, .desk .name")
  shown = tab.texts(quarter)
  expect tab.value("Statement calls") == ""
  tab.reload()
  expect tab.texts(quarter) == shown and shown.size == 9
}
