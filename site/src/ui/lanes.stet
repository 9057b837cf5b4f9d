// A lane for each site, in which its holds walk across the lag that the console has learned.
import ../office/holds { Hold }
import ../rules/lag { Lag }
import ../world/cast { Site }
import ./session
import ./sheet
import ./words

// The last column also takes every longer wait.
const last_column = 12

pub view Lanes() {
  <section class="panel" aria-label="Holds by site">
    <hgroup>
      <h2>"Late, or just slow?"</h2>
      <p>
        "Each mark is a held invoice. Gray bars show how long a site has lately taken to report. "
        "Past the dashed line, it's time to call."
      </p>
    </hgroup>
    <div>
      <Axis/>
      for site in Site.all { <Lane site={site}/> }
    </div>
    <p class="legend">
      <span class="key wait">"Likely to clear alone"</span>
      <span class="key call">"Needs a call"</span>
      <span class="key call hollow">"No discount left to save"</span>
      <span>"Mail comes first thing, so a mark has missed the bar it stands on."</span>
    </p>
  </section>
}

view Axis() {
  <div class="lane axis" aria-hidden="true">
    <span>"Working days waited"</span>
    <div class="track">
      for days in 0..last_column { <span>{days}</span> }
      <span>"{last_column}+"</span>
    </div>
    <span class="bay-title">"Supplier mismatches"</span>
  </div>
}

view Lane(site: Site) {
  live learned = session.office.lag(site)

  // The dashed line stands at this many days.
  live cutoff = @learned.days_to_wait(session.office.patience)
  live tallest = @learned.outcomes.map(outcome => @learned.count(outcome)).max() else 1
  live held = session.held.filter(hold => hold.site == site)

  <div class="lane {site.name}" role="group" aria-label="Holds at {site.label}">
    <div class="site">
      <strong>{site.label}</strong>
      <Habit learned={@learned}/>
    </div>
    <div class="track">
      for days in 0..=last_column {
        <div class="day" class.past-cutoff={days >= @cutoff} class.cutoff={days == @cutoff}>
          <span class="bar" style.height="{@learned.count(:took(days)) * 100 / @tallest}%"></span>
          <Marks held={@held.filter(hold => column_of(hold) == days)} room={7}/>
        </div>
      }
    </div>
    <div class="bay"><Marks held={@held.filter(hold => hold.forecast is none)} room={24}/></div>
  </div>
}

fn column_of(hold: Hold) -> Int? {
  hold.forecast.map(forecast => min(forecast.waited, last_column))
}

view Habit(learned: Lag) {
  <small>
    match learned.usual() {
      none => "No reports yet"
      some(0) => "Usually same day"
      some(days) => "Usually {words.days(days)}"
    }
  </small>
  <small>"Lost {learned.count(:lost)} of last {learned.outcomes.size}"</small>
}

// The marks are left out of the Tab order, since the tables list the same holds.
view Marks(held: [Hold], room: Size) {
  live ranked = held.sorted_by(hold => -hold.offer.left_on(session.today))

  for hold in @ranked[..min(room, @ranked.size)] {
    name = words.invoice_number(hold.number)
    <button
      class="plain mark {if hold.needs_call { "call" } else { "wait" }}"
      class.hollow={hold.offer.left_on(session.today) == 0}
      tabindex="-1"
      aria-label="Hold {hold.number}"
      data-tip="{name} · {words.dollars(hold.amount)} · {hold.cause.label}"
      on.click={sheet.open(hold.place)}
    ></button>
  }
  if held.size > room { <small class="more">"+{held.size - room}"</small> }
}
