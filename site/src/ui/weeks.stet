// A table of the weeks that have ended, to see what came of each change.
import fields
import extra/data_table { column }
import ../office/costs { Costs }
import ../office/quarter { Quarter }
import ../world/calendar
import ./session
import ./words { dollars, percent }

// The tolerances and the count of holds are as they stood on the Friday evening. The late fees are
// below zero if corrections took more off earlier weeks' fees than this week added.
data Week {
  number: Int,
  price: Int,
  quantity: Int,
  calls: Int,
  needless: Int,
  held: Int,
  missed: Int,
  overpaid: Int,
  late_fees: Int,
}

pub Week is fields.Fields

pub view WeekTable() {
  live columns = [
    column("number", "Week"),
    column("price", "Price tolerance"),
    column("quantity", "Unit tolerance"),
    column("calls", "Calls"),
    column("needless", "Needless calls"),
    column("held", "Left on hold"),
    column("missed", "Missed"),
    column("overpaid", "Overpaid"),
    column("late_fees", "Late fees"),
  ]
  live ended = session.current.evenings.size / calendar.days_a_week
  live weeks = List.filled_by(@ended, at => summarize(session.current, at + 1))
  live table = data_table.table(@weeks, week => "{week.number}", @columns)

  <data_table.Table table={@table} label="Week by week" empty="The first week hasn't ended yet.">
    view cell(week, field) {
      match field {
        "price" => "{percent(week.price)}"
        "quantity" => "{percent(week.quantity)}"
        "missed" => "{dollars(week.missed)}"
        "overpaid" => "{dollars(week.overpaid)}"
        "late_fees" => "{words.signed_dollars(week.late_fees)}"
        else => "{@table.cell_text(week, field)}"
      }
    }
  </data_table.Table>
  <p class="legend">
    "A call was needless if all that it fetched was a paper already on its way. "
    "A statement call counts as one, and is never needless. "
    "A week's late fees are less what its corrections took off earlier ones."
  </p>
}

fn summarize(played: Quarter, number: Int) -> Week {
  monday = calendar.monday_of(number)
  friday = played.evenings[monday + calendar.days_a_week - 1]
  spent = friday.ours.since(if number == 1 { Costs {} } else { played.evenings[monday - 1].ours })
  calls = played.office.calls.filter(call => calendar.week_of(call.day) == number)
  Week {
    number,
    price: friday.tolerances.price,
    quantity: friday.tolerances.quantity,
    calls: calls.size,
    needless: calls.count(call => call.is_needless()),
    held: friday.held,
    missed: spent.missed,
    overpaid: spent.overpaid(),
    late_fees: spent.late_fees,
  }
}
