// The brief at the start of the quarter, the news during it, and the result at its end.
import icons { Icon }
import ../world/calendar
import ../world/cast { Clerk }
import ../world/habits { Change }
import ./explain
import ./questions
import ./session
import ./words { dollars }

pub view Bulletin() {
  live week = calendar.week_of(session.today)
  live latest = Change.all.last_where(change => change.week <= @week)

  if session.is_save_unreadable {
    <div class="alert warning" role="alert">
      <Icon name={icons.triangle_alert}/>
      <p>"Your saved quarter couldn't be read, so this is a new one."</p>
    </div>
  }

  // This takes the focus when starting over removes the result's buttons.
  <div class="bulletin" role="status" tabindex="-1" class.fresh={@latest?.week == @week}>
    if session.is_over {
      <Result/>
    } else if @latest is some(change) {
      <Icon name={icons.megaphone}/>
      <p><strong>"Week {change.week}: "</strong>{change.news}</p>
    } else {
      <Icon name={icons.inbox}/>
      <p>
        <strong>
          "Your clerks can make {Clerk.all.sum(clerk => clerk.calls_a_day)} calls a day. "
        </strong>
        "Press Run, then adjust tolerances and assignments to lose as little as you can "
        "to missed discounts, overpayments and late fees in {calendar.weeks} weeks."
      </p>
    }
  </div>
}

view Result() {
  <div class="result">
    <h2>"The quarter cost {dollars(session.current.costs().total())}"</h2>
    <p>
      "{explain.comparison(session.current)} "
      "You leave {session.held.size.with_noun("invoice", "invoices")} on hold, "
      "{session.overdue_count} of them overdue."
    </p>
  </div>
  <div class="row">
    <button on.click={questions.ask_to_start_over(false)}>"Try it again"</button>
    <button on.click={questions.ask_to_start_over(true)}>"New quarter"</button>
  </div>
}
