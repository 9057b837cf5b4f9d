import ../rules/ledger { Place }
import ../world/deals { Deal }
import ./samples { billed_twice, idle, sample }

test "a hold moves on a column after its due day, and after 10 and 20 days past it" {
  (days, column) = each((0, 0), (20, 0), (21, 1), (30, 1), (31, 2), (40, 2), (41, 3))
  var office = Office([sample(none)], 0)
  idle(edit office, days)
  owed = owed_to(:alder, office, holds.all(office))
  expect [owed.not_overdue, owed.up_to_10, owed.up_to_20, owed.over_20]
    == List.filled_by(4, at => if at == column { 100_000 } else { 0 })
}

test "a supplier's backlog leaves out copies and other suppliers, and keeps a paid invoice's fees" {
  var office = Office([billed_twice(), Deal { ..sample(none), supplier: :ferris }], 0)
  idle(edit office, 21)
  office.books.rule(Place { order: 0, entry: 0 }, :pay_as_billed, 21)
  (supplier, up_to_10, late_fees): (Supplier?, Int, Int) = each(
    (some(Supplier.alder), 101_000, 525 + 505),
    (some(Supplier.ferris), 100_000, 500),
    (some(Supplier.corvus), 0, 0),
    (none, 201_000, 1530),
  )

  expect owed_to(supplier, office, holds.all(office))
    == Backlog { not_overdue: 0, up_to_10, up_to_20: 0, over_20: 0, late_fees }
}
