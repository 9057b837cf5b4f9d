import widgets/dialog
import widgets/toasts
import widgets/tooltips
import ./ui/bulletin { Bulletin }
import ./ui/policy { Policy }
import ./ui/cost_chart { CostChart }
import ./ui/desks { Desks }
import ./ui/figures { Figures }
import ./ui/invoice_sheet { InvoiceSheet }
import ./ui/registers { Registers }
import ./ui/session
import ./ui/lanes { Lanes }
import ./ui/masthead { Masthead }

view Page() {
  <Masthead/>
  <main>
    <Bulletin/>
    <Figures/>
    <div class="pair">
      <Lanes/>
      <Policy/>
    </div>
    <div class="pair">
      <Desks/>
      <CostChart/>
    </div>
    <Registers/>
  </main>
  if session.opened is some(place) { <InvoiceSheet place={place}/> }
  <dialog.ConfirmDialog/>
  <toasts.ToastList/>
  <tooltips.Tooltips/>
}
