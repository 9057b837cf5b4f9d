import test_tabs { css, open_tab }
import ../office/diary { Diary }
import ../office/samples { asked }
import ./reading { figures, numbers }

with test_tabs

test "each clerk's workload is their sites' calls, at their own rate" {
  tab = open_tab("/")
  expect numbers(tab, ".desk .count").sum() == figures(tab)[0]
  expect numbers(tab, ".amara .badge") == [(numbers(tab, ".amara .count").sum() + 1) / 2]
  expect numbers(tab, ".chloe .badge") == [numbers(tab, ".chloe .count").sum()]
}

test "a site that's dragged to another clerk stays there, and a clerk with none calls nobody" {
  set_time_limit(120s)
  tab = open_tab("/")
  tab.resize(1400, 1400)
  tab.drag(css(".name", text: "Tacoma"), css(".name", text: "Reno"))
  tab.click("Next day")
  tab.reload()
  expect tab.texts(css(".ben .name")).sorted() == ["Purchasing", "Reno", "Tacoma"]
  expect tab.texts(css(".chloe .calls li")) == ["Nobody to call"]
  expect tab.texts(css(".chloe .badge")) == ["Free"]
}

test "a move by the keys can be called off, or finished after the clock has ticked" {
  set_time_limit(120s)
  tab = open_tab("/")
  tab.click("Run")
  tab.press_in(css(".chloe .sites button"), "space")
  tab.press("left")
  test_tabs.wait(2s)
  last_key = each("escape", "space")
  tab.press(last_key)
  tab.reload()
  expect tab.texts(css(".ben .name")).has("Tacoma") == (last_key == "space")
}

test "a clerk's latest calls are listed" {
  seen = Diary { today: 1 }.replay().office
  tab = open_tab("/")
  tab.click("Next day")
  made = seen.calls.filter(call => call.day == 0 and call.clerk == :amara)
  expect made.size == 2
  expect tab.texts(css(".amara .calls li")) == made.map(call => {
    "INV-{seen.books.entry(asked(call).place).invoice.number} {words.finding(asked(call).finding)}"
  })
}
