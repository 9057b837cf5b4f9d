// Statement calls on the page. Mar 15 is day 10, and Apr 12 is day 30.
import test_tabs { BrowserTab, css, open_tab, role }
import ../office/diary { Diary, Note }
import ../office/quarter { Decision }
import ../office/samples { apr_12 }
import ./playing { open_hold, open_quarter }
import ./reading { figures, find_settled, numbers }

with test_tabs

const choice = "Statement calls"

// The invoices on a clerk's card, and the heading of any statement call.
fn called(tab: BrowserTab, clerk: Str) -> List<Text> {
  tab.texts(css(".{clerk} .calls strong, .{clerk} .calls .link, .{clerk} .calls .muted"))
}

fn paid_for(tab: BrowserTab, number: Int) -> Text {
  _ = find_settled(tab, number)
  tab.click(css("tbody .link"))
  told = tab.texts(css(".verdict p"))[0]
  tab.click("Close")
  told.cut(' ').0
}

const dunmore: List<Text> = [
  "Statement call to Dunmore Chemical",
  "INV-4199",
  "INV-4264",
  "INV-4255",
  "INV-4075",
  "INV-4265",
  "INV-4665",
]

test "nobody makes statement calls at first, and the choice can be changed, and is saved" {
  tab = open_tab("/")
  expect tab.texts(css("header label option")) == ["Nobody", "Amara", "Ben", "Chloe"]
  expect tab.value(choice) == "" and tab.count(css(".duty")) == 0
  for (label, name) in [("Ben", "ben"), ("Chloe", "chloe")] {
    tab.type(choice, label)
    tab.reload()
    expect tab.value(choice) == name and tab.count(css(".duty")) == 1
    expect tab.texts(css(".{name} .duty")) == ["A call a day goes to statements."]
  }

  tab.type(choice, "Nobody")
  tab.reload()
  expect tab.value(choice) == "" and tab.count(css(".duty")) == 0
}

test "a statement call corrects three of a supplier's holds at any site, and cancels its copies" {
  tab = open_quarter(Diary { today: apr_12 })
  tab.type(choice, "Ben")
  tab.click("Next day")
  expect called(tab, "ben") == dunmore + ["INV-4707"]
  lines = tab.texts(css(".ben .calls li li"))
  expect lines[..3].all(line => line.contains(" corrected by $"))
  expect lines[3..] == [4075, 4265, 4665].map(number => "INV-{number} duplicate canceled")
  expect [4199, 4264, 4255].map(number => paid_for(tab, number))
    == ["$4,622.40", "$4,020.84", "$5,515.08"]
  open_hold(tab, 4259)
  expect tab.texts(css(".verdict strong")) == ["Needs a call"]
  tab.click("Close")

  expect figures(tab)[4] == 1725
  tab.click("Next day")
  expect called(tab, "ben")[0] == "Statement call to Brightline Electric"
  expect figures(open_quarter(Diary { today: 31 }))[4] == 1755
}

test "an urgent hold takes a clerk's only call, and the statement has it the next day" {
  tab = open_quarter(Diary { today: apr_12 })
  tab.type(choice, "Chloe")
  for label in ["Hold 4649", "Call first", "Close", "Next day"] { tab.click(label) }
  expect called(tab, "chloe") == ["INV-4649"] and find_settled(tab, 4649)[2] == "Corrected"
  tab.click("Next day")
  expect called(tab, "chloe") == dunmore
}

test "a clerk calls as usual until a hold is overdue, and leaves one that's due that day" {
  tab = open_tab("/")
  untouched = open_tab("/", browser: "other")
  tab.type(choice, "Ben")
  for _ in 0..10 {
    tab.click("Next day")
    untouched.click("Next day")
    expect tab.texts(css(".calls")) == untouched.texts(css(".calls"))
  }

  tab.click("Next day")
  expect called(tab, "ben")[..3]
    == ["Statement call to Brightline Electric", "INV-4113", "INV-4062"]
  expect tab.count(css(".ben .calls li li")) == 2 and paid_for(tab, 4113) == "$3,434.68"
  open_hold(tab, 4078)
  expect tab.has_text(css(".verdict"), "It was due on Mar 15")
}

test "a quarter of Ben's statement calls costs less, and a reload shows the same" {
  set_time_limit(120s)
  tab = open_tab("/")
  tab.type(choice, "Ben")
  for _ in 0..13 { tab.click("Next week") }
  expect tab.texts(css(".result h2")) == ["The quarter cost $16,077"] and figures(tab)[4] == 3187
  expect tab.texts(css(".result p")) == [
    "$5,613 less than if you'd changed nothing. You leave 155 invoices on hold, 26 of them overdue.",
  ]
  expect tab.is_disabled(choice)
  shown = tab.texts(css("main"))
  tab.reload()
  expect tab.texts(css("main")) == shown
}

test "a quarter of Amara's saves little" {
  tab = open_quarter(Diary {
    today: 65,
    notes: [Note { day: 0, decision: :give_statements(:amara) }],
  })

  expect tab.texts(css(".result h2")) == ["The quarter cost $21,506"]
}

test "a statement call is one call in its week" {
  // With no patience and a backlog, all five calls are made each day.
  notes =
    [Decision.call_below(100), :give_statements(:ben)].map(decision => Note { day: 30, decision })
  tab = open_quarter(Diary { today: 35, notes })
  expect called(tab, "ben")[0].starts_with("Statement call")
  tab.click(role(:tab, "Week by week"))
  expect numbers(tab, "tbody tr > :nth-child(4)").last() == 25
}
