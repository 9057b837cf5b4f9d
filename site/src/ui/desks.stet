// Who calls which site, and what their latest calls turned up.
import avatar { Avatar }
import extra/sortable
import ../office/calls
import ../office/office { Call, Inquiry }
import ../world/cast { Clerk, Site }
import ./invoice_sheet { InvoiceLink }
import ./session
import ./words

live queue = calls.queue(session.office, session.held)

pub view Desks() {
  live board = sortable.board(
    session.office.desks,
    site => site,
    site => Text(site.label),
    on.move: move(value),
  )

  <section class="panel">
    <header>
      <hgroup>
        <h2>"Who calls whom"</h2>
        <p>
          "Drag a site to another clerk. Each calls first where the most discount is about to be lost."
        </p>
      </hgroup>
      <StatementChoice/>
    </header>
    <div class="desks">
      for at, clerk in Clerk.all key clerk {
        <div class="desk {clerk.name}">
          <Workload clerk={clerk}/>
          if session.office.statement_clerk == clerk {
            <small class="duty">"A call a day goes to statements."</small>
          }
          <sortable.Column
            board={@board}
            index={at}
            label="{clerk.label}'s sites"
            class="sites"
            inert={session.is_over}
          >
            view row(site) {
              <span class="name">{site.label}</span>
              <small class="count">"{@queue.count(hold => hold.site == site)} to call"</small>
            }
          </sortable.Column>
          <LatestCalls clerk={clerk}/>
        </div>
      }
    </div>
  </section>
}

fn move(moved: sortable.Move<Site>) {
  session.decide(:assign(moved.id, Clerk.all[moved.to.list], moved.to.index))
}

view StatementChoice() {
  <label>
    "Statement calls"
    <select
      disabled={session.is_over}
      value={session.office.statement_clerk}
      on.change={session.decide(:give_statements(value))}
    >
      <option value="">"Nobody"</option>
      for clerk in Clerk.all { <option value={clerk.name}>{clerk.label}</option> }
    </select>
  </label>
}

view Workload(clerk: Clerk) {
  live waiting = @queue.count(hold => session.office.clerk_for(hold.site) == clerk)
  live days = @waiting.ceil_div(clerk.calls_a_day)

  <div class="clerk">
    <Avatar name={clerk.full_name}/>
    <div>
      <strong>{clerk.label}</strong>
      <small>"{clerk.calls_a_day.with_noun("call", "calls")} a day"</small>
    </div>
    <span class="badge" class.danger={@days > 5} class.success={@days == 0}>
      if @days == 0 { "Free" } else { "{words.days(@days)} of work" }
    </span>
  </div>
}

view LatestCalls(clerk: Clerk) {
  live made =
    session.office.calls.filter(call => call.clerk == clerk and call.day == session.today - 1)

  <h3>"Last working day"</h3>
  <ul class="calls">
    for at, call in @made key at { <CallLine call={call}/> }
    for _ in @made.size..clerk.calls_a_day { <li class="muted">"Nobody to call"</li> }
  </ul>
}

view CallLine(call: Call) {
  match call.topic {
    :hold(asked) => <InquiryLine asked={asked}/>
    :statement(supplier, inquiries) => <li>
      <strong>"Statement call to {supplier.label}"</strong>
      <ul>
        for at, asked in inquiries key at { <InquiryLine asked={asked}/> }
      </ul>
    </li>
  }
}

view InquiryLine(asked: Inquiry) {
  <li>
    <InvoiceLink place={asked.place}/>
    " {words.finding(asked.finding)}"
  </li>
}
