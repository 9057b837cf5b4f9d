// The quarter's costs day by day, beside what they would have been with no changes.
import ../world/calendar
import ./explain
import ./session

// The plot's size, in the drawing's own units. The labels lie outside it.
const day_width = 4
const plot_width = day_width * calendar.quarter_days
const plot_height = 170

pub view CostChart() {
  live evenings = session.current.evenings
  live top =
    axis_top(@evenings.map(day => max(day.ours.total(), day.yardstick.total())).max() else 0)

  <section class="panel">
    <hgroup>
      <h2>"What it has cost"</h2>
      <p class="comparison">{explain.comparison(session.current)}</p>
    </hgroup>
    <svg
      viewBox="-38 -8 {plot_width + 42} {plot_height + 26}"
      role="img"
      aria-label="Costs so far, by day"
    >
      <Axes top={@top}/>
      <polygon class="late" points={area(@evenings.map(day => day.ours.total()), @top)}/>
      <polygon
        class="overpaid"
        points={area(@evenings.map(day => day.ours.missed + day.ours.overpaid()), @top)}
      />
      <polygon class="missed" points={area(@evenings.map(day => day.ours.missed), @top)}/>
      <polyline points={line(@evenings.map(day => day.yardstick.total()), @top)}/>
    </svg>
    <p class="legend">
      <span class="key missed">"Missed"</span>
      <span class="key overpaid">"Overpaid"</span>
      <span class="key late">"Late fees"</span>
      <span class="yardstick">"With no changes"</span>
    </p>
  </section>
}

view Axes(top: Int) {
  for step in 0..=4 {
    cents = top * step / 4
    y = height_of(cents, top)
    <line x1="0" x2={plot_width} y1={y} y2={y}/>
    <text class="level" x="-6" y={y + 4} text-anchor="end">"${cents / 100_000}k"</text>
  }

  for week in 1..=calendar.weeks by 3 {
    x = (calendar.monday_of(week) + 1) * day_width
    <text x={x} y={plot_height + 15} text-anchor="middle">"Wk {week}"</text>
  }
}

// The axis ends at a multiple of $4,000, so that its four steps are whole thousands.
fn axis_top(most_cents: Int) -> Int { max(1, most_cents.ceil_div(400_000)) * 400_000 }

fn height_of(cents: Int, top: Int) -> Int { plot_height - cents * plot_height / top }

fn line(daily_cents: [Int], top: Int) -> Text {
  var points = "0,{plot_height}"
  for day, cents in daily_cents {
    points.add(" {(day + 1) * day_width},{height_of(cents, top)}")
  }

  points
}

fn area(daily_cents: [Int], top: Int) -> Text {
  "{line(daily_cents, top)} {daily_cents.size * day_width},{plot_height}"
}
