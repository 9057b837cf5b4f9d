import test_tabs { open_tab, role }
import ../office/diary { Diary }
import ./reading { numbers }

test "a week's row has that week's calls and costs, not the running totals" with test_tabs {
  before = Diary { today: 5 }.replay()
  after = Diary { today: 10 }.replay()
  calls = after.office.calls[before.office.calls.size..]
  missed = after.costs().missed - before.costs().missed
  overpaid = after.evenings[9].ours.overpaid() - after.evenings[4].ours.overpaid()

  tab = open_tab("/")
  tab.click(role(:tab, "Week by week"))
  expect tab.has_text(role(:tabpanel), "The first week hasn't ended yet.")
  tab.click("Next week")
  tab.click("Next week")
  needless = calls.count(call => call.finding == :hurried)
  expect numbers(tab, "tbody tr > *")[8..] == [
    2,
    3,
    0,
    calls.size,
    needless,
    after.evenings[9].held,
    (missed + 50) / 100,
    (overpaid + 50) / 100,
  ]
}
