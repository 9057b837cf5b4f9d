// Compares a day's calls with a plain model, written from the rules for statement calls.
import json
import ../rules/ledger { Place }
import ../world/cast { Clerk, Site, Supplier }
import ./audit { Moves, decision_for }
import ./calls
import ./diary { Diary, Note }
import ./holds { Hold }
import ./office { Call, Inquiry, Office, Topic }
import ./samples { asked }

// Has the day's one call be an ordinary one about this hold, and then puts her settings back.
fn call_about(edit model: Office, hold: Hold) -> Inquiry {
  var alone = Office {
    ..model,
    desks: [[], [], Site.all.map(site => site)],
    urgent: [hold.place],
    statement_clerk: none,
    calls: [],
  }

  calls.make_todays(edit alone)
  model.books = alone.books
  model.lags = alone.lags
  model.urgent.retain(place => place != hold.place)
  asked(alone.calls[0])
}

fn holds_with(model: Office, supplier: Supplier) -> List<Hold> {
  holds.all(model).filter(hold => model.deals[hold.place.order].supplier == supplier)
}

fn arrival(model: Office, place: Place) -> Int { model.books.entry(place).invoice.arrived_on }

fn overdue_with(model: Office, supplier: Supplier) -> List<Hold> {
  found = holds_with(model, supplier).filter(hold => {
    hold.needs_call and hold.cause != :copy and model.today - arrival(model, hold.place) >= 21
  })

  found.sorted_by(hold => hold.number).sorted_by(hold => arrival(model, hold.place))
}

fn statement_call(edit model: Office) -> Topic? {
  var largest = 0, chosen: Supplier? = none
  for supplier in Supplier.all.sorted_by(supplier => supplier.label) {
    billed = overdue_with(model, supplier).sum(hold => hold.amount)
    if billed > largest { (largest, chosen) = (billed, some(supplier)) }
  }

  supplier = try chosen
  var inquiries = List<Inquiry>()
  for _ in 0..3 {
    if overdue_with(model, supplier).first() is some(hold) {
      inquiries.push(call_about(edit model, hold))
    }
  }

  for hold in holds_with(model, supplier) {
    if hold.cause == :copy { inquiries.push(call_about(edit model, hold)) }
  }

  Topic.statement(supplier, inquiries)
}

fn after_calls(take model: Office) -> Office {
  for at, clerk in Clerk.all {
    var spare_calls = 0
    for _ in 0..[2, 2, 1][at] {
      line = calls.queue(model, holds.all(model)).filter(hold => model.desks[at].has(hold.site))
      var topic: Topic? = none
      if not line.any(hold => model.urgent.has(hold.place)) {
        spare_calls += 1
        if spare_calls == 1 and model.statement_clerk == clerk {
          topic = statement_call(edit model)
        }
      }

      if topic is none and not line.is_empty() {
        topic = Topic.hold(call_about(edit model, line[0]))
      }

      if topic is some(made) {
        model.calls.push(Call { day: model.today, clerk, topic: made })
      }
    }
  }

  model
}

fn expect_as_modeled(morning: Office) {
  var real = morning
  calls.make_todays(edit real)
  expect real == after_calls(morning)
}

test "whatever she decides once there's a backlog, the calls are the model's, and are saved" (
  seed: u32,
  clerk: Clerk,
  moves: Moves,
) {
  set_time_limit(120s)
  var notes: List<Note> = [Note { day: 25, decision: :give_statements(clerk) }]
  var lived = Diary { seed, today: 25, notes }.replay()
  for move in moves + [:next_day] {
    if decision_for(lived.office, move) is some(decision) {
      lived.decide(decision)
      notes.push(Note { day: lived.office.today, decision })
    } else {
      expect_as_modeled(lived.office)
      lived.finish_day()
    }
  }

  saved = json.encode(Diary { seed, today: lived.office.today, notes })
  expect json.decode<Diary>(saved).replay() == lived
}

test "every day's calls are the model's, as statements pass from clerk to clerk for a quarter" {
  set_time_limit(120s)
  var lived = Diary { seed: each(2, 6, 218) }.replay()
  while not lived.is_over() {
    lived.decide(:give_statements(Clerk.all.get(lived.office.today % 4).map(clerk => clerk)))
    expect_as_modeled(lived.office)
    lived.finish_day()
  }

  expect lived.office.calls.count(call => call.topic is :statement(_, _)) > 20
}
