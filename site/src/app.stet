import widgets/dialog
import widgets/toasts
import widgets/tooltips
import ./office/calls
import ./office/diary { Diary }
import ./office/preview
import ./office/quarter { Quarter }
import ./rules/ledger { Ledger }
import ./ui/bulletin { Bulletin }
import ./ui/policy { Policy }
import ./ui/cost_chart { CostChart }
import ./ui/desks { Desks }
import ./ui/figures { Figures }
import ./ui/invoice_sheet { InvoiceSheet }
import ./ui/questions
import ./ui/registers { Registers }
import ./ui/session
import ./ui/sheet
import ./ui/lanes { Lanes }
import ./ui/masthead { Masthead }

// Nothing on the page pays an invoice anyway or accepts prices until the team leader has confirmed
// it, and nothing makes a decision by another route, apart from replaying her saved ones.
claim before session.decide(decision) {
  decision is not :pay_anyway(_) | :accept_prices(_) or dialog.confirm returned true
}

// That holds for what reaches the quarter too. Only a replay makes a new quarter.
claim before Quarter.decide(_, decision) {
  decision is not :pay_anyway(_) | :accept_prices(_)
    or dialog.confirm returned true
    or Quarter.new returned _
}

// Prices are accepted only from the supplier, and on the books, that a question's sums were for.
claim before Quarter.decide(lived, decision) {
  if decision is :accept_prices(supplier) {
    Quarter.new returned _ or any preview.of_prices(shown, named) returned _ {
      shown == lived.office and named == supplier
    }
  }
}

claim never uses Quarter.decide except [session.decide, Diary.replay]

// It takes a clerk's call or her decision to settle a hold that doesn't match. It takes her
// decision to change the tolerances, even for a moment, apart from on the preview's own copy of the
// books.
claim never uses Ledger.rule except [calls.make_todays, Quarter.decide]
claim never uses Ledger.set_tolerances except [preview.of_tolerances, Quarter.decide]

// The same goes for accepting prices.
claim never uses Ledger.accept_prices except [preview.of_prices, Quarter.decide]

// Nothing erases her quarter until she has said yes to a question that tells her so.
claim before session.start_over(_) {
  any dialog.confirm(question, detail) returned true {
    question == "Go back to week 1?" and detail == "Your decisions and results so far will be lost."
  }
}

// Every question is put by the one function that makes the clock wait.
claim never uses dialog.confirm except [questions.ask]

view Page() {
  <Masthead/>
  <main>
    <Bulletin/>
    <Figures/>
    <div class="pair">
      <Lanes/>
      <Policy/>
    </div>
    <div class="pair">
      <Desks/>
      <CostChart/>
    </div>
    <Registers/>
  </main>
  if sheet.opened is some(place) { <InvoiceSheet place={place}/> }
  <dialog.ConfirmDialog/>
  <toasts.ToastList/>
  <tooltips.Tooltips/>
}
