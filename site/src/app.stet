import widgets/tooltips
import ./ui/figures { Figures }
import ./ui/lanes { Lanes }
import ./ui/masthead { Masthead }

view Page() {
  <Masthead/>
  <main>
    <Figures/>
    <Lanes/>
  </main>
  <tooltips.Tooltips/>
}
