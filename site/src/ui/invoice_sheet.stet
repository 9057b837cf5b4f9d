// One invoice: why it's held or how it was settled, and what the team leader can do about it.
import icons { Icon }
import widgets/dialog
import ../office/holds { Hold }
import ../office/payouts
import ../rules/ledger { Place }
import ./evidence { Evidence }
import ./explain
import ./questions
import ./session
import ./sheet
import ./words

pub view InvoiceLink(place: Place) {
  <button class="link" on.click={sheet.open(place)}>
    {words.invoice_number(session.office.books.entry(place).invoice.number)}
  </button>
}

pub view InvoiceSheet(place: Place) {
  live entry = session.office.books.entry(place)
  live name = words.invoice_number(@entry.invoice.number)
  live deal = session.office.deals[place.order]

  <dialog.Sheet side={:right} class="invoice" aria-label="Invoice" on.close={sheet.close()}>
    <div class="sheet">
      <header>
        <hgroup>
          <h2>"{@name} · {words.exact_dollars(@entry.invoice.amount())}"</h2>
          <p>
            "{@deal.supplier.label} · {words.order_number(place.order)} · {@deal.warehouse.label}"
          </p>
        </hgroup>
        <button class="ghost icon" aria-label="Close" on.click={sheet.close()}>
          <Icon name={icons.x}/>
        </button>
      </header>
      // This takes the focus when paying removes the buttons.
      <div tabindex="-1"><Verdict place={place}/></div>
      <Evidence place={place}/>
    </div>
  </dialog.Sheet>
}

view Verdict(place: Place) {
  live settlement = session.office.books.entry(place).settlement
  live payout = payouts.payout_on(session.office, place)
  live discount = explain.discount(holds.offer_on(session.office, place), @payout, session.today)

  if @settlement is some(settled) and @payout is some(payout) {
    <div class="verdict">
      <strong>{words.outcome(settled.authority)}</strong>
      <p>{explain.settlement(settled.authority, payout)}</p>
      <p>{@discount}</p>
      if payout.late_fees > 0 { <p>{explain.late_fees(payout)}</p> }
    </div>
  } else {
    hold = holds.assess(session.office, place)
    <div class="verdict {if hold.needs_call { "call" } else { "wait" }}">
      <strong class="key">
        if hold.needs_call { "Needs a call" } else { "Likely to clear alone" }
      </strong>
      <p>
        {explain.cause(hold, session.today)}
        if hold.forecast is some(forecast) {
          " {explain.odds(forecast, hold.cause, session.office.lag(hold.site))}"
        }
        if explain.caveat(hold, session.office.books.orders[place.order]) is some(caveat) {
          " {caveat}"
        }
      </p>
      <p>{@discount}</p>
      <p>{explain.due(session.office.books.orders[place.order], place.entry, session.today)}</p>
      if not session.is_over { <Choices hold={hold}/> }
    </div>
  }
}

view Choices(hold: Hold) {
  live is_urgent = session.office.urgent.has(hold.place)

  <div class="row">
    <button
      aria-pressed={@is_urgent}
      on.click={session.decide(:set_urgent(hold.place, not @is_urgent))}
    >
      <Icon name={icons.phone}/>"Call first"
    </button>
    <button on.click={questions.ask_to_pay_anyway(hold)}>
      <Icon name={icons.banknote}/>"Pay anyway"
    </button>
    if @is_urgent {
      <small>"{session.office.clerk_for(hold.site).label} will put it ahead of other calls."</small>
    }
  </div>
}
