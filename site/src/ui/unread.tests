// What happens to a save that can't be read.
import test_tabs { css, open_tab }
import ../office/diary { Diary }
import ./playing { Step, open_quarter, open_saved, price_slider, save_from_elsewhere, take_step }
import ./reading { date }

with test_tabs

const notice = "Your saved quarter couldn't be read, so this is a new one"
const cut_short = `{"seed": 6, "today": 4`

test "an unreadable save is announced until the first step, and its text is kept" {
  tab = open_saved(cut_short)
  expect date(tab) == "Mon, Mar 1" and tab.has_text(css("main"), notice)
  tab.click("Next day")
  expect not tab.has_text(css("main"), notice)
  tab.reload()
  expect date(tab) == "Tue, Mar 2" and not tab.has_text(css("main"), notice)
  expect tab.stored(:local, "quarter.unread") == cut_short
}

test "a damaged save gives a fresh quarter" {
  tab = open_tab("/")
  tab.store(:local, "quarter", `{"seed": 2, "today": 900, "notes": []}`)
  tab.reload()
  expect date(tab) == "Mon, Mar 1"
  save_from_elsewhere(tab, Diary { today: 9 })
  expect date(tab) == "Fri, Mar 12"
}

test "a new visitor isn't told that a save was lost" {
  expect not open_tab("/").has_text(css("main"), notice)
}

test "whatever is wrong with a save, she's told, and reading on doesn't lose its text" {
  damaged = each(
    "",
    "null",
    cut_short,
    `{"seed": "six"}`,
    `{"seed": 6, "today": 900}`,
    `{"seed": 6, "notes": [{"day": 0, "decision": "resign"}]}`,
  )

  tab = open_saved(damaged)
  for label in ["Hold 4229", "Close"] { tab.click(label) }
  tab.type(price_slider, "20")
  expect tab.has_text(css("main"), notice)
  tab.reload()
  expect tab.has_text(css("main"), notice) and tab.stored(:local, "quarter") == damaged
}

test "every step and decision ends the notice, and keeps the unread text" {
  set_time_limit(120s)
  tab = open_saved(cut_short)
  expect tab.has_text(css("main"), notice)
  take_step(tab, each(Step.all))
  expect not tab.has_text(css("main"), notice)
  expect tab.stored(:local, "quarter.unread") == cut_short
}

test "starting over ends the notice, and keeps the unread text" {
  // Going back to the same first morning changes nothing, so nothing is saved over the text.
  (choice, key) =
    each(("With the same invoices", "quarter"), ("With new invoices", "quarter.unread"))
  tab = open_saved(cut_short)
  for label in ["Start over", choice, "Go back"] { tab.click(label) }
  expect not tab.has_text(css("main"), notice) and tab.stored(:local, key) == cut_short
}

test "a step ends the notice even if it can't be saved" {
  tab = open_saved(cut_short)
  tab.set_storage_full(true)
  tab.click("Next day")
  expect date(tab) == "Tue, Mar 2" and not tab.has_text(css("main"), notice)
  tab.set_storage_full(false)
  tab.click("Next day")
  expect tab.stored(:local, "quarter.unread") == cut_short
}

test "a tab that still has her quarter when the save is damaged doesn't call it a new one" {
  tab = open_quarter(Diary { seed: 6, today: 4 })
  tab.store(:local, "quarter", cut_short, is_heard: each(true, false))
  expect date(tab) == "Fri, Mar 5" and not tab.has_text(css("main"), notice)
  tab.click("Next day")
  tab.reload()
  expect date(tab) == "Mon, Mar 8" and not tab.has_text(css("main"), notice)
}

test "a step in one tab ends the notice in another" {
  tab = open_saved(cut_short)
  other = open_tab("/")
  expect other.has_text(css("main"), notice)
  tab.click("Next day")
  expect not other.has_text(css("main"), notice)
}
