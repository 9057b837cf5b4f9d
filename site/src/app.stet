import widgets/toasts
import widgets/tooltips
import ./ui/policy { Policy }
import ./ui/desks { Desks }
import ./ui/figures { Figures }
import ./ui/lanes { Lanes }
import ./ui/masthead { Masthead }

view Page() {
  <Masthead/>
  <main>
    <Figures/>
    <div class="pair">
      <Lanes/>
      <Policy/>
    </div>
    <Desks/>
  </main>
  <toasts.ToastList/>
  <tooltips.Tooltips/>
}
