// The title, the date, and the buttons that move time on.
import icons { Icon }
import widgets/menus
import ../world/calendar
import ./clock { Pace }
import ./questions
import ./session

pub view Masthead() {
  <header>
    <h1>"Invoices " <span class="stamp">"on Hold"</span></h1>
    <Today/>
    <ClockButtons/>
  </header>
}

view Today() {
  <div class="today">
    <p>
      if session.is_over {
        <strong>"Quarter closed"</strong>
      } else {
        <strong>{calendar.full_date(session.today)}</strong>
        <span class="muted">"Week {calendar.week_of(session.today)} of {calendar.weeks}"</span>
      }
    </p>
    <progress
      aria-label="The quarter so far"
      max={calendar.quarter_days}
      value={session.today}
    ></progress>
  </div>
}

view ClockButtons() {
  live days_to_monday = calendar.days_a_week - session.today % calendar.days_a_week

  // A button that's disabled drops the focus, but one that's replaced hands it to this row. So the
  // quarter's end changes their keys.
  <div class="row clock" tabindex="-1">
    <button
      key={session.is_over}
      class="primary"
      disabled={session.is_over}
      on.click={clock.toggle_running()}
    >
      if clock.is_running {
        <Icon name={icons.pause}/> "Pause"
      } else {
        <Icon name={icons.play}/> "Run"
      }
    </button>
    <select aria-label="Speed" value={clock.pace} on.change={clock.set_pace(value)}>
      for pace in Pace.all { <option value={pace.name}>{pace.label}</option> }
    </select>
    <button key={session.is_over} disabled={session.is_over} on.click={session.advance(1)}>
      "Next day"
    </button>
    <button
      key={session.is_over}
      disabled={session.is_over}
      on.click={session.advance(@days_to_monday)}
    >
      "Next week"
    </button>
    <StartOver/>
  </div>
}

view StartOver() {
  <menus.Menu class="ghost icon start-over" aria-label="Start over" data-tip="Start over">
    view label() { <Icon name={icons.rotate_ccw}/> }
    <menus.MenuItem on.click={questions.ask_to_start_over(false)}>
      "With the same invoices"
    </menus.MenuItem>
    <menus.MenuItem on.click={questions.ask_to_start_over(true)}>
      "With new invoices"
    </menus.MenuItem>
  </menus.Menu>
}
