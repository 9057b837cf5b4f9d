// The papers behind an invoice: each of its lines against the order and the receipts, and the
// sequence in which they all came.
import ../rules/ledger { Place }
import ../rules/order { Order }
import ../rules/papers { Day }
import ../world/calendar
import ./session
import ./words { exact_dollars }

pub view Evidence(place: Place) {
  live papers = session.office.books.orders[place.order]

  if @papers.filed_on is not none {
    <div>
      <h3>"Line by line"</h3>
      for item in 0..@papers.lines.size {
        <LineMatch place={place} papers={@papers} item={item}/>
      }
    </div>
  }
  <div>
    <h3>"Paper trail"</h3>
    <ol class="trail">
      for at, step in trail(@papers) key at {
        <li><span class="date">{calendar.date(step.0)}</span> " {step.1}"</li>
      }
    </ol>
  </div>
}

view LineMatch(place: Place, papers: Order, item: Int) {
  entry = papers.entries[place.entry]
  agreed = papers.lines[item]
  billed = entry.invoice.lines[item]
  supported = if entry.is_held() {
    papers.support(place.entry, item)
  } else {
    entry.supported_units(item)
  }

  elsewhere = papers.used(item) - entry.used_units(item)
  scale = max(agreed.units, elsewhere + billed.units)
  limits = session.office.books.tolerances

  <div class="line">
    <p>
      <strong>{session.office.deals[place.order].products[item].label}</strong>
      <span
        class="price"
        class.fault={entry.is_held() and not limits.allows_price(billed, agreed.price)}
      >
        "{exact_dollars(billed.price)} each, "
        if billed.price == agreed.price {
          "as ordered"
        } else {
          "ordered at {exact_dollars(agreed.price)}"
        }
      </span>
    </p>
    <Measure label="Ordered" units={agreed.units}>
      <Span kind="ordered" units={agreed.units} scale={scale}/>
    </Measure>
    <Measure label="Received" units={papers.received(item)}>
      for at, receipt in papers.receipts key at {
        <Span kind="received" units={receipt.units_of(item)} scale={scale}/>
      }
    </Measure>
    <Measure label="Billed" units={billed.units}>
      <Span kind="elsewhere" units={elsewhere} scale={scale}/>
      <Span kind="wait" units={supported} scale={scale}/>
      <Span kind="call" units={billed.units - supported} scale={scale}/>
    </Measure>
    <small
      class="support"
      class.fault={entry.is_held() and not limits.allows_quantity(billed, supported)}
    >
      "{supported} of {billed.units} "
      if entry.is_held() {
        "have a received unit to match."
      } else {
        "were matched when it was settled."
      }
      if elsewhere > 0 { " Other invoices have paid for {elsewhere} (hatched)." }
    </small>
  </div>
}

view Measure(label: Str, units: Int, children: view()) {
  <div class="measure">{label} <div class="spans">children()</div> <b>{units}</b></div>
}

view Span(kind: Literal, units: Int, scale: Int) {
  if units > 0 {
    <span class={kind} style.width="{F64(units * 100) / F64(scale)}%"></span>
  }
}

fn trail(papers: Order) -> List<(Day, Text)> {
  var steps = List<(Day, Text)>()
  if papers.filed_on is some(day) { steps.push((day, "Order put on file")) }
  for receipt in papers.receipts {
    delivered = calendar.date(receipt.delivered_on)
    steps.push(
      (receipt.reported_on, "Receipt for {receipt.units.sum()} units delivered {delivered}")
    )
  }

  for entry in papers.entries {
    name = words.invoice_number(entry.invoice.number)
    delivered = calendar.date(entry.invoice.delivered_on)
    steps.push((entry.invoice.arrived_on, "{name} arrived for the {delivered} delivery"))
    if entry.settlement is some(settled) {
      steps.push((settled.day, "{name} {words.outcome(settled.authority).lower_ascii()}"))
    }
  }

  steps.sorted_by(step => step.0)
}
