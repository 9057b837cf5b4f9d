// The tables of held and settled invoices.
import extra/data_table { Column, DataTable, Query, column }
import widgets/tabs
import ./weeks { WeekTable }
import ../rules/ledger { Place }
import ../world/calendar
import ./invoice_sheet { InvoiceLink }
import ./rows { HoldRow }
import ./session
import ./suppliers { SupplierTable }
import ./words { dollars }

table Register | label: Str {
  calls        | "Need a call"
  likely       | "Likely to clear alone"
  settled      | "Settled"
  suppliers    | "Suppliers"
  weeks        | "Week by week"
}

pub view Registers() {
  var shown = Register.calls

  <section class="panel">
    <tabs.Tabs
      id="registers"
      aria-label="Invoices"
      items={Register.all}
      selected={@shown}
      on.select={@shown = value}
    >
      view label(register) { {register.label} }
    </tabs.Tabs>
    <tabs.Panel id="registers">
      match @shown {
        :calls => <HoldTable
          register={:calls}
          held={rows.needing_calls(session.office, session.held)}
        />
        :likely => <HoldTable
          register={:likely}
          held={rows.likely_to_clear(session.office, session.held)}
        />
        :settled => <SettledTable/>
        :suppliers => <SupplierTable/>
        :weeks => <WeekTable/>
      }
    </tabs.Panel>
  </section>
}

// Cents and day numbers aren't what a cell shows, so the search leaves them out.
fn figure(field: Str, label: Str) -> Column { column(field, label, searchable: false) }

fn hold_columns(register: Register) -> List<Column> {
  [
    column("invoice", "Invoice"),
    column("supplier", "Supplier"),
    column("site", "Site", filter: true),
    column("cause", "Held for", filter: true),
    column("clerk", "Clerk", hidden: register == :likely),
    Column { ..figure("chance", "Chance paper comes"), hidden: register == :calls },
    Column { ..figure("expected_on", "Expected by"), hidden: register == :calls },
    figure("amount", "Amount"),
    figure("discount", "Discount"),
    figure("last_day", "Last day"),
    Column { ..figure("due_on", "Due"), hidden: register == :likely },
  ]
}

view HoldTable(register: Register, held: List<HoldRow>) {
  var query = Query { page_size: 10 }
  live table = data_table.table(
    held,
    row => row.invoice,
    hold_columns(register),
    @query,
    on.query: @query = value,
  )

  <DataTable table={@table} label={register.label} empty="There are no such holds today.">
    view cell(row, field) {
      match field {
        "invoice" => {
          <InvoiceLink place={Place { order: row.order, entry: row.entry }}/>
          if row.is_urgent { " " <span class="badge primary">"First"</span> }
        }
        "chance" => if row.chance is some(chance) { "{chance}%" }
        "expected_on" => {
          if row.is_cutting_it_fine { <span class="badge warning">"Too late"</span> " " }
          if row.expected_on is some(day) { {calendar.date(day)} }
        }
        "amount" => "{dollars(row.amount)}"
        "discount" => if row.discount == 0 {
          <span class="muted">"None left"</span>
        } else {
          {dollars(row.discount)}
        }
        "last_day" => "{calendar.date(row.last_day)}"
        "due_on" => {
          if row.is_overdue { <span class="badge danger">"Overdue"</span> " " }
          if row.due_on is some(day) {
            {calendar.date(day)}
          } else {
            <span class="muted">"Never"</span>
          }
        }
        else => "{@table.cell_text(row, field)}"
      }
    }
  </DataTable>
}

view SettledTable() {
  var query = Query { page_size: 10 }
  live columns = [
    column("invoice", "Invoice"),
    column("supplier", "Supplier"),
    column("outcome", "Outcome", filter: true),
    figure("day", "Settled on"),
    figure("days_held", "Days held"),
    figure("paid", "Paid"),
    figure("earned", "Discount earned"),
    figure("missed", "Discount missed"),
    figure("overpriced", "Above order"),
    figure("late_fees", "Late fees"),
  ]
  live table = data_table.table(
    rows.settled(session.office),
    row => row.invoice,
    @columns,
    @query,
    on.query: @query = value,
  )

  <DataTable
    table={@table}
    class="settled"
    label="Settled invoices"
    empty="Nothing has been settled this quarter."
  >
    view cell(row, field) {
      match field {
        "invoice" => <InvoiceLink place={Place { order: row.order, entry: row.entry }}/>
        "day" => "{calendar.date(row.day)}"
        "paid" => "{dollars(row.paid)}"
        "earned" => "{dollars(row.earned)}"
        "missed" => "{dollars(row.missed)}"
        "overpriced" => "{dollars(row.overpriced)}"
        "late_fees" => "{dollars(row.late_fees)}"
        else => "{@table.cell_text(row, field)}"
      }
    }
  </DataTable>
}
