// The yes-or-no questions that come before whatever can't be undone.
import widgets/dialog
import ../office/holds { Hold }
import ../office/preview
import ../world/cast { Supplier }
import ./clock
import ./session
import ./words { exact_dollars }

pub var is_asking = false

// Returns true if she says yes. No tab's clock moves the quarter on meanwhile.
pub fn ask(question: Str, detail: Str, accept: Str, is_destructive: Bool = false) -> Bool {
  @is_asking = true
  clock.pause_other_tabs()
  is_sure =
    await dialog.confirm(question, detail: detail, accept: accept, is_destructive: is_destructive)
  @is_asking = false
  is_sure
}

pub action ask_to_pay_anyway(hold: Hold) {
  skip if running

  question = "Pay {words.invoice_number(hold.number)} as billed?"
  detail = "It doesn't match. Anything that wasn't agreed or delivered is an overpayment."
  if await ask(question, detail, "Pay in full") {
    session.decide_if(:sheet_is_open(hold.place), :pay_anyway(hold.place))
  }
}

pub action ask_to_accept_prices(supplier: Supplier) {
  skip if running

  asked_about = copy session.office
  sums = preview.of_prices(asked_about, supplier)
  detail = "This settles {sums.count.with_noun("invoice", "invoices")} for the "
    + "{exact_dollars(sums.billed)} billed, of which {exact_dollars(sums.overpriced)} is above "
    + "order prices. It earns {exact_dollars(sums.discounts)} of discounts, and any late fees are added."
  if await ask("Accept {supplier.label}'s prices?", detail, "Accept and pay") {
    session.decide_if(:office_is(asked_about), :accept_prices(supplier))
  }
}

pub action ask_to_start_over(with_new_invoices: Bool) {
  skip if running

  detail = "Your decisions and results so far will be lost."
  if await ask("Go back to week 1?", detail, "Go back", is_destructive: true) {
    session.start_over(with_new_invoices)
  }
}
