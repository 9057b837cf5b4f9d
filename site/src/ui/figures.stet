// The figures that the team leader watches.
import ../office/holds { Hold }
import ./session
import ./words { dollars }

pub view Figures() {
  live costs = session.current.costs()
  live at_stake = session.held.sum(hold => hold.offer.left_on(session.today))

  <dl class="figures">
    <HoldCount title="Need a call" tone="call" held={session.held.filter(hold => hold.needs_call)}/>
    <HoldCount
      title="Likely to clear alone"
      tone="wait"
      held={session.held.filter(hold => not hold.needs_call)}
    />
    <div class="panel missed">
      <dt class="key">"Missed discounts"</dt>
      <dd class="figure">{dollars(@costs.missed)}</dd>
      <dd>"{dollars(@at_stake)} more is still at stake"</dd>
    </div>
    <div class="panel overpaid">
      <dt class="key">"Overpayments"</dt>
      <dd class="figure">{dollars(@costs.overpaid())}</dd>
      <dd>"{dollars(@costs.undelivered)} of it for undelivered goods"</dd>
    </div>
    <div class="panel late">
      <dt class="key">"Late fees"</dt>
      <dd class="figure">{dollars(@costs.late_fees)}</dd>
      <dd>"{session.overdue_count.with_noun("invoice is", "invoices are")} overdue"</dd>
    </div>
  </dl>
}

view HoldCount(title: Str, tone: Literal, held: [Hold]) {
  <div class="panel {tone}">
    <dt class="key">{title}</dt>
    <dd class="figure">{held.size}</dd>
    <dd>"{dollars(held.sum(hold => hold.amount))} on hold"</dd>
  </div>
}
