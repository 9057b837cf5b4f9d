// The clock: how it runs, and that no day passes in any tab while she's reading, answering a
// question or weighing a change.
import test_tabs { BrowserTab, css, open_tab, wait }
import ../office/diary { Diary }
import ../office/samples { apr_12 }
import ./playing { Thought, begin, leave, open_hold, open_quarter, price_slider }
import ./reading { date, figures, numbers }

with test_tabs

test "the clock runs at the chosen speed until it's paused" {
  tab = open_tab("/")
  tab.click("Run")
  wait(3.1s)
  expect date(tab) == "Wed, Mar 3"
  tab.type("Speed", "Fast")
  wait(1.6s)
  tab.click("Pause")
  wait(1m)
  expect date(tab) == "Mon, Mar 8"
}

test "Next week goes to the next Monday" {
  tab = open_tab("/")
  tab.click("Next day")
  tab.click("Next week")
  expect date(tab) == "Mon, Mar 8" and tab.is_visible("Week 2 of 13")
}

test "the clock stops at the end, and the same quarter can be tried again" {
  opening = figures(open_tab("/", browser: "other"))
  tab = open_quarter(Diary { today: 63 })
  tab.click("Run")
  wait(1m)
  expect tab.is_disabled("Run") and tab.is_disabled("Next day")
  expect tab.is_disabled(price_slider)

  // Each of the four figures is rounded to a dollar by itself.
  expect (numbers(tab, ".result h2")[0] - figures(tab)[2..].sum()).abs() <= 1
  tab.click("Try it again")
  tab.click("Go back")
  expect figures(tab) == opening and tab.is_enabled("Run")
}

test "moving a tolerance pauses the clock, so Apply pays what the preview said" {
  set_time_limit(120s)
  tab = open_quarter(Diary { today: apr_12 })
  tab.click("Run")
  tab.type(price_slider, "50")
  wait(10s)
  expect date(tab) == "Mon, Apr 12" and tab.is_visible("Run")
  expect numbers(tab, ".preview strong") == [28] and numbers(tab, ".preview b")[1] == 1321

  tab.click("Apply")
  expect tab.is_visible("Tolerances changed. 28 holds cleared.") and figures(tab)[3] == 1504
  wait(2s)
  expect date(tab) == "Mon, Apr 12"
}

test "the clock can be run again with a draft, until a slider next moves" {
  set_time_limit(120s)
  tab = open_quarter(Diary { today: apr_12 })
  tab.click("Run")
  tab.type(price_slider, "50")
  tab.click("Run")
  wait(3.1s)
  expect date(tab) == "Wed, Apr 14" and tab.value(price_slider) == "50" and tab.is_visible("Apply")

  tab.press_in(price_slider, "left")
  wait(10s)
  expect date(tab) == "Wed, Apr 14" and tab.value(price_slider) == "49"
}

test "the clock waits while an invoice is open" {
  tab = open_tab("/")
  tab.click("Run")
  begin(tab, :sheet_by_mark)
  wait(1m)
  expect tab.texts(css(".verdict strong")) == ["Needs a call"]
  tab.press("escape")
  wait(2s)
  expect date(tab) == "Tue, Mar 2"
}

test "the clock waits for her answer, and then goes on" {
  tab = open_quarter(Diary { today: apr_12 })
  tab.click("Run")
  begin(tab, :accept_prices)
  wait(1m)
  expect date(tab) == "Mon, Apr 12"
  tab.click(each("Accept and pay", "Cancel"))
  wait(2s)
  expect date(tab) == "Tue, Apr 13"
}

test "the clock waits at the question of starting over, and goes on after a no" {
  set_time_limit(120s)
  tab = open_quarter(Diary { today: apr_12 })
  tab.click("Run")
  begin(tab, :same_invoices)
  wait(10s)
  expect date(tab) == "Mon, Apr 12" and figures(tab)[2] == 2056
  tab.click("Cancel")
  wait(2s)
  expect date(tab) == "Tue, Apr 13"
}

test "whatever she stops to think about, nothing changes behind it" {
  set_time_limit(120s)
  thought = each(Thought.all)
  speed = each(Pace.slow, Pace.fast)
  tab = open_tab("/")
  tab.type("Speed", speed.label)
  tab.click("Run")
  begin(tab, thought)
  shown = tab.screen()
  wait(10s)
  expect tab.screen() == shown

  // A draft pauses the clock, but a sheet or a question only makes it wait.
  leave(tab)
  wait(speed.day_length + 100ms)
  expect date(tab)
    == if thought is :price_draft | :units_draft { "Mon, Mar 1" } else { "Tue, Mar 2" }
}

test "her own clock waits and goes on when the browser can't save" {
  tab = open_tab("/")
  tab.set_storage_full(true)
  tab.click("Run")
  begin(tab, :pay_anyway)
  wait(10s)
  leave(tab)
  wait(2s)
  expect date(tab) == "Tue, Mar 2"
}

test "two tabs show one quarter, and only one of their clocks runs" {
  first = open_tab("/")
  second = open_tab("/")
  first.click("Run")
  wait(500ms)
  second.click("Run")
  wait(4.2s)
  expect date(first) == "Thu, Mar 4" and second.is_visible("Run")
  expect first.texts(css("main")) == second.texts(css("main"))
}

// Runs the clock in one tab from Apr 9, and returns that tab and a second one on Apr 12.
fn run_in_another_tab(is_hidden: Bool) -> (BrowserTab, BrowserTab) {
  running = open_quarter(Diary { today: apr_12 - 1 })
  running.click("Run")
  tab = open_tab("/")
  if is_hidden { running.hide() }
  wait(1.6s)
  (running, tab)
}

test "a question stops another tab's clock, so her yes pays what it said" {
  set_time_limit(120s)
  (running, tab) = run_in_another_tab(each(true, false))
  begin(tab, :accept_prices)
  wait(10s)
  running.show()
  expect date(tab) == "Mon, Apr 12" and date(running) == "Mon, Apr 12"
  expect tab.has_text(css("dialog"), "This settles 7 invoices")
  tab.click("Accept and pay")
  expect figures(tab)[0] == 103 - 7 and figures(tab)[3] == 436
}

test "a sheet stops another tab's clock, and so stays open" {
  set_time_limit(120s)
  (_, tab) = run_in_another_tab(each(true, false))
  open_hold(tab, 4579)
  wait(10s)
  expect date(tab) == "Mon, Apr 12" and tab.has_text(css("dialog h2"), "INV-4579")
}

// The other tab's clock is running, or will be once she closes what it's waiting for.
type OtherTab = in_view | hidden | waiting

test "whatever she stops to think about, no other tab's clock changes it" {
  set_time_limit(180s)
  thought = each(Thought.all)
  state = each(OtherTab.all)
  (other, tab) = (open_tab("/"), open_tab("/"))
  other.click("Run")
  if state == :hidden { other.hide() }
  if state == :waiting { begin(other, :same_invoices) }
  begin(tab, thought)
  if state == :waiting { leave(other) }
  shown = tab.screen()
  wait(10s)
  expect tab.screen() == shown

  // It stays stopped until she runs it.
  leave(tab)
  other.show()
  wait(10s)
  expect date(other) == "Mon, Mar 1"
  other.click("Run")
  wait(2s)
  expect date(tab) == "Tue, Mar 2"
}

test "another tab's clock is stopped each time, and not only when she begins" {
  (other, tab) = (open_tab("/"), open_tab("/"))
  is_draft = each(true, false)
  begin(tab, if is_draft { :price_draft } else { :sheet_by_mark })
  other.click("Run")
  if is_draft { tab.type(price_slider, "30") } else { tab.click("Pay anyway") }
  wait(10s)
  expect date(tab) == "Mon, Mar 1" and other.is_visible("Run")
}

test "a tab that was frozen when it was told to stop lets no day pass" {
  tab = open_tab("/")
  tab.click("Run")
  tab.store(:local, "last_stop", `"a"`, is_heard: false)
  wait(10s)
  expect date(tab) == "Mon, Mar 1" and tab.is_visible("Run")
}

test "a stop that was missed before she pressed Run doesn't stop the clock" {
  tab = open_tab("/")
  tab.store(:local, "last_stop", `"a"`, is_heard: false)
  tab.click("Run")
  wait(2s)
  expect date(tab) == "Tue, Mar 2"
}

test "stopping one tab's clock leaves its sheet open, and saves no quarter" {
  (other, tab) = (open_tab("/"), open_tab("/"))
  begin(other, :pay_anyway)
  begin(tab, :sheet_by_number)
  expect tab.stored(:local, "quarter") is none
  other.click("Pay in full")
  expect other.texts(css(".verdict strong")) == ["Paid anyway"]
}
