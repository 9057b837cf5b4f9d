// The quarter that the page shows, its clock, and its copy in the browser's storage.
import page
import storage
import widgets/dialog
import widgets/toasts
import ../rules/ledger { Place }
import ../office/diary { Diary, Note }
import ../office/holds
import ../office/quarter { Decision }

pub table Pace | label: Str | day_length: Duration {
  slow         | "Slow"     | 3s
  normal       | "Normal"   | 1.5s
  fast         | "Fast"     | 500ms
}

live saved = storage.slot("quarter", Diary {}, on.outside_change: follow_other_tab())

// A tab writes a new id here to stop the other tabs' clocks. It's apart from the save, since a
// change to that would close their sheets.
live last_stop =
  storage.slot("last_stop", Text(""), shows_notice: false, on.outside_change: @is_running = false)

pub var current = @saved.value.replay()
pub var is_running = false
pub var pace = Pace.normal

// The invoice that's being read. The clock waits meanwhile.
pub var opened: Place? = none

// She's being asked a question. The clock waits for that too.
var is_asking = false

// What's saved couldn't be read, and she has done nothing yet in the quarter that stands in for it.
// The slot has `found` a value once she has, even if that couldn't be saved.
pub live is_save_unreadable = @saved.is_unreadable and @saved.found is none

pub live office = @current.office
pub live today = @office.today
pub live is_over = @current.is_over()
pub live held = holds.all(@office)
pub live overdue_count = @held.count(hold => hold.is_overdue)

task keep_time {
  run while @is_running and @opened is none and not @is_asking
  restart on @pace

  loop {
    await sleep(@pace.day_length)

    // A tab that was frozen or busy may not have heard of a stop yet.
    @last_stop.read_again()
    if not @is_running { return }
    advance(1)
  }
}

pub fn toggle_running() {
  should_run = not @is_running and not @is_over

  // A stop that this tab has missed mustn't undo a later press of Run.
  @last_stop.read_again()
  @is_running = should_run
}

pub fn pause_every_tab() {
  @is_running = false
  stop_other_clocks()
}

fn stop_other_clocks() { @last_stop.set(page.uuid()) }

pub fn set_pace(chosen: Pace) { @pace = chosen }

pub fn open_invoice(place: Place) {
  @opened = place
  stop_other_clocks()
}

pub fn close_invoice() { @opened = none }

// Returns true if she says yes.
pub fn ask(question: Str, detail: Str, accept: Str, is_destructive: Bool = false) -> Bool {
  @is_asking = true
  stop_other_clocks()
  is_sure =
    await dialog.confirm(question, detail: detail, accept: accept, is_destructive: is_destructive)
  @is_asking = false
  is_sure
}

pub fn advance(days: Int) {
  for _ in 0..days { @current.finish_day() }
  if @is_over { @is_running = false }
  save(Diary { ..@saved.value, today: @today })
}

// Returns false if another tab had changed the quarter, in which case the decision isn't made.
pub fn decide(decision: Decision) -> ignorable Bool {
  @current.decide(decision)
  save(Diary { ..@saved.value, notes: @saved.value.notes + [Note { day: @today, decision }] })
}

// A tab that was frozen can miss another's saves. A step makes sense only in the quarter that it
// was taken in, so it's then dropped, and the slot has this tab follow the other.
fn save(next: Diary) -> ignorable Bool {
  shown = copy @saved.value
  is_saved = @saved.change(it => {
    if it != shown { return false }
    it = next
    true
  })

  if not is_saved { say_overtaken() }
  is_saved
}

pub fn say_overtaken() {
  toasts.show("Another tab had changed the quarter, so nothing was done.", kind: :warning)
}

pub fn start_over(with_new_mail: Bool) {
  seed = if with_new_mail { u32(Random.below(1 << 32)) } else { @saved.value.seed }
  fresh = Diary { seed }
  @saved.set(fresh)
  show(fresh)
}

// The clock stops here when another tab moves the quarter on, so that two clocks never drive it.
fn follow_other_tab() { show(@saved.value) }

fn show(kept: Diary) {
  @is_running = false
  @opened = none
  @current = kept.replay()
}
