// All the orders, and the tolerances in force. Nothing outside this file can change either.
import ./order { Order, only_cleared, only_ruled, only_settled, two_percent_on_price }
import ./papers { Authority, Day, Entry, Invoice, Receipt, Ruling }
import ./tolerances { Line, Tolerances }

// Where an invoice is filed: its order's place in the ledger, and its own place under that order.
pub data Place { order: Int, entry: Int }

pub type Ledger { pub readonly tolerances: Tolerances, pub readonly orders: List<Order> = [] }
  // No invoice is ever left on hold that the receipts so far and today's tolerances would clear.
  claim every order in @orders { order.is_checked(@tolerances) }
  // The tolerances have just one way in, and so has each kind of paper.
  claim every method except [set_tolerances] { @tolerances == old @tolerances }
  claim every method except [add_order] { @orders.size == old @orders.size }
  claim every method {
    every id, was in old @orders { @orders[id].lines == was.lines }
  }
  claim every method except [put_on_file] {
    every id, was in old @orders { @orders[id].filed_on == was.filed_on }
  }
  claim every method except [receive] {
    every id, was in old @orders { @orders[id].receipts == was.receipts }
  }

// The same orders are on file, with the same receipts and invoices. Only settlements may differ.
pub spec fn same_papers(before: Ledger, after: Ledger) -> Bool {
  after.orders.size == before.orders.size and every id, was in before.orders {
    now = after.orders[id]
    now.lines == was.lines
      and now.filed_on == was.filed_on
      and now.receipts == was.receipts
      and now.entries.size == was.entries.size
      and every at, entry in was.entries { now.entries[at].invoice == entry.invoice }
  }
}

pub spec fn Ledger.is_paid_anyway(self, place: Place) -> Bool {
  @has(place) and @entry(place).settlement?.authority == Authority.person(:pay_as_billed)
}

pub spec fn Ledger.is_price_accepted(self, place: Place) -> Bool {
  @has(place) and @entry(place).settlement?.authority is some(:price_accepted(_))
}

pub fn Ledger.new(limits: Tolerances) -> Ledger { Ledger { tolerances: limits } }

pub fn Ledger.add_order(edit self, take lines: List<Line>) {
  claim @orders == old @orders + [Order(lines)]

  @orders.push(Order(lines))
}

pub fn Ledger.put_on_file(edit self, id: Int, day: Day) {
  require 0 <= id < @orders.size
  claim @orders[id].filed_on == some((old @orders[id].filed_on) else day)
  claim only_cleared(old @orders[id].entries, @orders[id].entries, @tolerances, day)
  claim every other in 0..@orders.size { other == id or @orders[other] == (old @orders)[other] }

  @orders[id].put_on_file(@tolerances, day)
}

pub fn Ledger.bill(edit self, id: Int, take invoice: Invoice) {
  require 0 <= id < @orders.size
  claim only_cleared(
    old @orders[id].entries + [Entry { invoice }],
    @orders[id].entries,
    @tolerances,
    invoice.arrived_on,
  )
  claim every other in 0..@orders.size { other == id or @orders[other] == (old @orders)[other] }

  @orders[id].bill(invoice, @tolerances)
}

pub fn Ledger.receive(edit self, id: Int, take receipt: Receipt) {
  require 0 <= id < @orders.size
  proved require receipt.delivered_on <= receipt.reported_on
  proved require not @orders[id].has_receipt(receipt.delivered_on)
  claim @orders[id].receipts == old @orders[id].receipts + [receipt]
  claim only_cleared(old @orders[id].entries, @orders[id].entries, @tolerances, receipt.reported_on)
  claim every other in 0..@orders.size { other == id or @orders[other] == (old @orders)[other] }

  @orders[id].receive(receipt, @tolerances)
}

// New tolerances apply to the holds at once. What's already settled stays as it is.
pub fn Ledger.set_tolerances(edit self, limits: Tolerances, day: Day) {
  claim @tolerances == limits
  claim every id in 0..@orders.size {
    only_cleared((old @orders)[id].entries, @orders[id].entries, limits, day)
  }

  @tolerances = limits
  for edit order in @orders { order.check_holds(limits, day) }
}

pub fn Ledger.accept_prices(edit self, id: Int, day: Day) {
  require 0 <= id < @orders.size
  claim only_settled(
    old @orders[id].entries,
    @orders[id].entries,
    Authority.price_accepted(@tolerances),
    day,
  )
  claim @orders[id].is_checked(two_percent_on_price(@tolerances))
  claim every other in 0..@orders.size { other == id or @orders[other] == (old @orders)[other] }

  @orders[id].accept_prices(@tolerances, day)
}

pub fn Ledger.rule(edit self, place: Place, ruling: Ruling, day: Day) {
  require 0 <= place.order < @orders.size
  claim only_ruled(
    old @orders[place.order].entries,
    @orders[place.order].entries,
    place.entry,
    ruling,
    day,
  )
  claim every other in 0..@orders.size {
    other == place.order or @orders[other] == (old @orders)[other]
  }

  @orders[place.order].rule(place.entry, ruling, day)
}

pub fn Ledger.entry(self, place: Place) -> read Entry { @orders[place.order].entries[place.entry] }

pub fn Ledger.has(self, place: Place) -> Bool {
  0 <= place.order < @orders.size and 0 <= place.entry < @orders[place.order].entries.size
}

pub fn Ledger.is_held(self, place: Place) -> Bool { @has(place) and @entry(place).is_held() }

pub fn Ledger.places_where(self, is_wanted: fn(Entry) -> Bool) -> List<Place> {
  claim every at, place in result { not result[..at].has(place) }

  var places = List<Place>()
  for id, order in @orders {
    for at, entry in order.entries {
      invariant every seen in places { seen.order < id or (seen.order == id and seen.entry < at) }

      if is_wanted(entry) { places.push(Place { order: id, entry: at }) }
    }
  }

  places
}

pub fn Ledger.holds(self) -> List<Place> {
  claim every place: Place { result.has(place) == @is_held(place) }
  claim every at, place in result { not result[..at].has(place) }

  @places_where(entry => entry.is_held())
}
