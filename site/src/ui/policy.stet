// The controls for the tolerances, and for how long a hold is left to wait.
import widgets/toasts
import ../office/preview
import ../rules/tolerances { Permille, Tolerances }
import ./clock
import ./session
import ./slider { Slider }
import ./words { dollars, percent }

const widest_tolerance = 50

pub view Policy() {
  live in_force = session.office.books.tolerances

  <section class="panel">
    <hgroup>
      <h2>"Tolerances"</h2>
      <p>"An invoice clears by itself when every line is within both."</p>
    </hgroup>
    <ToleranceForm
      key="{@in_force.price} {@in_force.quantity} {session.is_over}"
      in_force={@in_force}
    />
    <Patience/>
  </section>
}

// The sliders hold a draft, or dragging one too far for a moment would pay invoices for good.
// Moving one pauses the clock, so that the preview stays true while she reads it.
view ToleranceForm(in_force: Tolerances) {
  var draft = in_force

  fn apply() {
    before = session.held.size
    if not session.decide(:tolerate(@draft)) { return }
    toasts.show(
      "Tolerances changed. {(before - session.held.size).with_noun("hold", "holds")} cleared."
    )

    // New tolerances replace this form with a fresh one.
    Window.focus("tolerances")
  }

  <form id="tolerances" tabindex="-1" on.submit={apply()}>
    <Tolerance label="Price above the order" share={edit @draft.price}/>
    <Tolerance label="Units with no receipt" share={edit @draft.quantity}/>
    <div class="preview" class.is-draft={@draft != in_force}>
      if @draft == in_force {
        <p class="muted">
          "Looser saves calls but overpays. Tighter lets discounts slip away in the queue. "
          "Move a slider to see what it would release before you commit."
        </p>
      } else {
        <Preview limits={@draft}/>
        <div class="row">
          <button class="primary small">"Apply"</button>
          <button type="button" class="ghost small" on.click={@draft = in_force}>"Discard"</button>
        </div>
      }
    </div>
  </form>
}

view Tolerance(label: Str, edit share: Permille) {
  fn move(to: Permille) {
    @share = to
    clock.pause_every_tab()
  }

  <Slider
    label={label}
    reading={percent(@share)}
    setting={@share}
    min="0"
    max={widest_tolerance}
    on.move={move(value)}
  />
}

view Preview(limits: Tolerances) {
  live released = preview.of_tolerances(session.office, limits)

  <p>
    <strong>"Would clear {@released.count.with_noun("hold", "holds")} now"</strong>
    ", {@released.overdue} of them overdue"
  </p>
  <ul>
    <li>"Discounts earned " <b>{dollars(@released.discounts)}</b></li>
    <li>"Paid above order prices " <b>{dollars(@released.overpriced)}</b></li>
    <li>"Paid with no receipt " <b>{dollars(@released.unsupported)}</b></li>
  </ul>
}

view Patience() {
  live patience = session.office.patience

  <hgroup class="patience">
    <h2>"Patience"</h2>
    <p>"Clerks leave a hold alone while its receipt or order is likely to come unprompted."</p>
  </hgroup>
  <Slider
    label="Call once the chance is under"
    reading="{@patience}%"
    setting={@patience}
    min="5"
    max="100"
    step="5"
    on.move={session.decide(:call_below(value))}
  />
}
