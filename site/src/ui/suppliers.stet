// A table of what's on hold with each supplier, by how overdue it is, with a button to accept
// their prices.
import fields
import extra/data_table { Row, TableRow, column }
import ../office/backlog
import ../office/prices
import ../world/cast { Supplier }
import ./questions
import ./session
import ./words { dollars }

data Account {
  supplier: Text,
  not_overdue: Int,
  up_to_10: Int,
  up_to_20: Int,
  over_20: Int,
  late_fees: Int,
}

pub Account is fields.Fields

pub view SupplierTable() {
  live columns = [
    column("supplier", "Supplier"),
    column("not_overdue", "Not overdue"),
    column("up_to_10", "1–10 days"),
    column("up_to_20", "11–20 days"),
    column("over_20", "Over 20 days"),
    column("late_fees", "Late fees"),
    data_table.actions_column("Prices", width: 140),
  ]
  live accounts = Supplier.all.map(supplier => account_of(supplier))
  live totals = Row { id: "Total", label: "Total", record: account_of(none) }
  live table = data_table.table(@accounts, account => account.supplier, @columns)

  // The totals aren't one of the table's rows, so they stay last however it's sorted.
  <data_table.Table table={@table} label="Suppliers">
    view body() {
      <data_table.Rows table={@table}>
        view row(index, row) {
          <TableRow table={@table} index={index} row={row} cell={Cell}/>
        }
      </data_table.Rows>
      <TableRow table={@table} index={@accounts.size} row={@totals} cell={Cell} class="totals"/>
    }
  </data_table.Table>
  <p class="legend">
    "The sums billed on hold, without copies, by working days past the due day. "
    "The late fees are this quarter's, on settled invoices too. "
    "“Accept prices” pays the holds that would clear but for a price up to 2.0% above the order's."
  </p>
}

view Cell(account: Account, field: Text) {
  match field {
    "not_overdue" => "{dollars(account.not_overdue)}"
    "up_to_10" => "{dollars(account.up_to_10)}"
    "up_to_20" => "{dollars(account.up_to_20)}"
    "over_20" => "{dollars(account.over_20)}"
    "late_fees" => "{dollars(account.late_fees)}"
    "actions" => if Supplier.all.first_where(it => it.label == account.supplier) is some(supplier) {
      <AcceptPrices supplier={supplier}/>
    }
    else => "{account.supplier}"
  }
}

view AcceptPrices(supplier: Supplier) {
  live is_offered = not session.is_over and prices.can_accept(session.office, supplier)

  // A button that's disabled drops the focus, but one that's replaced hands it to what's round it.
  <div tabindex="-1">
    <button
      key={@is_offered}
      class="small"
      aria-label="Accept prices from {supplier.label}"
      disabled={not @is_offered}
      on.click={questions.ask_to_accept_prices(supplier)}
    >
      "Accept prices"
    </button>
  </div>
}

fn account_of(supplier: Supplier?) -> Account {
  owed = backlog.owed_to(supplier, session.office, session.held)
  Account {
    supplier: supplier?.label else "Total",
    not_overdue: owed.not_overdue,
    up_to_10: owed.up_to_10,
    up_to_20: owed.up_to_20,
    over_20: owed.over_20,
    late_fees: owed.late_fees,
  }
}
