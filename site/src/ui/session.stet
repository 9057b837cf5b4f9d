// The quarter that the page shows, its clock, and its copy in the browser's storage.
import storage
import ../rules/ledger { Place }
import ../office/diary { Diary, Note }
import ../office/holds
import ../office/quarter { Decision }

pub table Pace | label: Str | day_length: Duration {
  slow         | "Slow"     | 3s
  normal       | "Normal"   | 1.5s
  fast         | "Fast"     | 500ms
}

live saved = storage.slot("quarter", Diary {}, on.outside_change: follow_other_tab())

pub var current = @saved.value.replay()
pub var is_running = false
pub var pace = Pace.normal

// The invoice that's being read. The clock waits meanwhile.
pub var opened: Place? = none

pub live office = @current.office
pub live today = @office.today
pub live is_over = @current.is_over()
pub live held = holds.all(@office)

task keep_time {
  run while @is_running and @opened is none
  restart on @pace

  loop {
    await sleep(@pace.day_length)
    advance(1)
  }
}

pub fn toggle_running() { @is_running = not @is_running and not @is_over }

pub fn set_pace(chosen: Pace) { @pace = chosen }

pub fn open_invoice(place: Place) { @opened = place }

pub fn close_invoice() { @opened = none }

pub fn advance(days: Int) {
  for _ in 0..days { @current.finish_day() }
  if @is_over { @is_running = false }
  day = @today
  @saved.change(it => it.today = day)
}

pub fn decide(decision: Decision) {
  @current.decide(decision)
  note = Note { day: @today, decision }
  @saved.change(it => it.notes.push(note))
}

pub fn start_over(with_new_mail: Bool) {
  seed = if with_new_mail { u32(Random.below(1 << 32)) } else { @saved.value.seed }
  fresh = Diary { seed }
  @saved.set(fresh)
  show(fresh)
}

// The clock stops here when another tab moves the quarter on, so that two clocks never drive it.
fn follow_other_tab() { show(@saved.value) }

fn show(kept: Diary) {
  @is_running = false
  @opened = none
  @current = kept.replay()
}
