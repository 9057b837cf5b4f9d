import test_tabs { open_tab, role }
import ../office/diary { Diary }
import ../office/samples { asked }
import ./reading { numbers }

test "a week's row has that week's calls and costs, not the running totals" with test_tabs {
  week = each(2, 6)
  before = Diary { today: week * 5 - 5 }.replay()
  after = Diary { today: week * 5 }.replay()
  friday = after.evenings[week * 5 - 1]
  calls = after.office.calls[before.office.calls.size..]
  missed = after.costs().missed - before.costs().missed
  overpaid = friday.ours.overpaid() - after.evenings[week * 5 - 6].ours.overpaid()
  late_fees = after.costs().late_fees - before.costs().late_fees

  tab = open_tab("/")
  tab.click(role(:tab, "Week by week"))
  expect tab.has_text(role(:tabpanel), "The first week hasn't ended yet.")
  for _ in 0..week { tab.click("Next week") }
  needless = calls.count(call => asked(call).finding == :hurried)
  expect numbers(tab, "tbody tr > *")[9 * (week - 1)..] == [
    week,
    3,
    0,
    calls.size,
    needless,
    friday.held,
    (missed + 50) / 100,
    (overpaid + 50) / 100,
    (late_fees + 50) / 100,
  ]
}
