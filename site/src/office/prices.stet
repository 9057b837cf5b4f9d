// Accepting one supplier's prices.
import ../rules/order { only_settled, two_percent_on_price }
import ../rules/papers { Authority }
import ../world/cast { Supplier }
import ./office { Office }

// Only this supplier's holds were paid, today, and none is left that 2.0% on price would pass.
pub spec fn are_accepted(supplier: Supplier, was: Office, now: Office) -> Bool {
  now == Office { ..was, books: now.books }
    and now.books.tolerances == was.books.tolerances
    and now.books.orders.size == was.books.orders.size
    and every id in 0..was.books.orders.size { is_dealt_with(id, supplier, was, now) }
}

spec fn is_dealt_with(id: Int, supplier: Supplier, was: Office, now: Office) -> Bool {
  require 0 <= id < was.books.orders.size and id < now.books.orders.size

  (before, after) = (was.books.orders[id], now.books.orders[id])
  in_force = was.books.tolerances
  if was.deals.get(id)?.supplier == supplier {
    only_settled(before.entries, after.entries, Authority.price_accepted(in_force), was.today)
      and after.is_checked(two_percent_on_price(in_force))
  } else {
    after == before
  }
}

pub fn accept(edit office: Office, supplier: Supplier) {
  claim are_accepted(supplier, old office, office)

  for id in 0..office.books.orders.size {
    if office.deals[id].supplier == supplier { office.books.accept_prices(id, office.today) }
  }
}

pub fn can_accept(office: Office, supplier: Supplier) -> Bool {
  spec widened = two_percent_on_price(office.books.tolerances)
  claim result == any id, order in office.books.orders {
    office.deals.get(id)?.supplier == supplier and not order.is_checked(widened)
  }

  any id, order in office.books.orders {
    office.deals[id].supplier == supplier and order.has_prices_to_accept(office.books.tolerances)
  }
}
