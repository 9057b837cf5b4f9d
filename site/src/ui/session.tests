import test_tabs { css, open_tab }
import ./playing { Step, open_quarter, save_from_elsewhere, take_step }
import ./reading { is_told_nothing_was_done, saved_quarter }

with test_tabs

test "a step from a quarter that's out of date isn't taken, and the page catches up and says so" {
  set_time_limit(300s)
  step = each(Step.all)
  newer = each(
    Diary { today: 3 },
    Diary { notes: [Note { day: 0, decision: :call_below(20) }] },
    Diary { seed: 6 },
  )

  tab = open_tab("/")
  save_from_elsewhere(tab, newer, is_heard: false)
  take_step(tab, step)
  expect saved_quarter(tab) == newer
  expect is_told_nothing_was_done(tab)
  expect not tab.has_text(css("body"), "Tolerances changed")

  // A draft of the tolerances is hers to keep, so it's left out.
  quarter = css(".today, .figures, .patience + label .reading, .desk .name")
  shown = tab.texts(quarter)
  expect tab.value("Statement calls") == ""
  tab.reload()
  expect tab.texts(quarter) == shown and shown.size == 9
}

test "whatever another tab does during a question, a yes is either carried out or answered" {
  set_time_limit(300s)
  (presses, yes) = each<(List<Text>, Text)>(
    (["Hold 4229", "Pay anyway"], "Pay in full"),
    (["Suppliers", "Accept prices from Dunmore Chemical"], "Accept and pay"),
    (["Start over", "With new invoices"], "Go back"),
  )
  newer = each(
    Diary {},
    Diary { today: 3 },
    Diary { notes: [Note { day: 0, decision: :call_below(20) }] },
    Diary { seed: 6 },
  )

  tab = open_quarter(Diary {})
  for label in presses { tab.press_in(label, "enter") }
  save_from_elsewhere(tab, newer, is_heard: each(true, false))
  tab.click(yes)
  is_done = saved_quarter(tab) != newer
  is_told = is_told_nothing_was_done(tab)
  expect is_done != is_told
  expect is_done == (newer == Diary {} or yes == "Go back")
}
