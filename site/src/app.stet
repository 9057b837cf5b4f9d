import ./ui/figures { Figures }
import ./ui/masthead { Masthead }

view Page() {
  <Masthead/>
  <main>
    <Figures/>
  </main>
}
