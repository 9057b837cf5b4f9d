// What the console has learned about how long one warehouse takes to report its deliveries.

// Only the latest deliveries count, so that the forecast follows a warehouse whose habits change.
pub const memory_size = 30

pub type Percent = Int where 0 <= it <= 100

// A delivery was reported unprompted after some days, or its paperwork was lost.
pub type Outcome = took(days: Size) | lost

pub type Lag { pub readonly outcomes: List<Outcome> = [] }
  claim @outcomes.size <= memory_size

pub fn Lag.new() -> Lag { Lag {} }

pub fn Lag.learn(edit self, outcome: Outcome) {
  claim @outcomes.last() == outcome

  // Only the oldest is forgotten, and only when there's no room for it.
  claim @outcomes == (old @outcomes + [outcome])[max(0, old @outcomes.size + 1 - memory_size)..]

  if @outcomes.size == memory_size { _ = @outcomes.remove(0) }
  @outcomes.push(outcome)
}

pub fn Lag.count(self, outcome: Outcome) -> Size { @outcomes.count(other => other == outcome) }

// How many of the deliveries were still unreported after this long, and came in by themselves.
pub fn Lag.came_after(self, waited: Int) -> Size {
  @outcomes.count(outcome => outcome is :took(days) and days > waited)
}

// The chance that a report which is this late still comes without a call. The delivery in question
// counts as one more that hasn't come, so a thin history never makes the forecast sure.
pub fn Lag.chance(self, waited: Int) -> Percent {
  claim result < 100

  // Nobody is told to wait longer than any report has been seen to take.
  claim if @outcomes.all(outcome => not (outcome is :took(days) and days > waited)) { result == 0 }

  // It's the share, rounded down, of those that were still missing by now and then came.
  spec later = @outcomes.count(outcome => outcome is :took(days) and days > waited)
  spec missing = later + @outcomes.count(outcome => outcome is :lost) + 1
  claim result * missing <= later * 100 < (result + 1) * missing

  came = @came_after(waited)
  came * 100 / (came + @count(:lost) + 1)
}

// The median lag of the reports that took longer than `waited`, or the later of two middle ones.
pub fn Lag.expected(self, waited: Int) -> Int? {
  var lags = List<Int>()
  for outcome in @outcomes {
    if outcome is :took(days) and days > waited { lags.push(days) }
  }

  lags.sort()
  lags.get(lags.size / 2)
}

// The median of all the lags. A report can take 0 days, so only a wait of -1 leaves none out.
pub fn Lag.usual(self) -> Int? { @expected(-1) }

// How many days pass before the chance falls below `least`.
pub fn Lag.days_to_wait(self, least: Percent) -> Int {
  require least > 0
  claim @chance(result) < least
  claim every waited in 0..result { @chance(waited) >= least }

  var days = 0
  while @chance(days) >= least { days += 1 }
  days
}
