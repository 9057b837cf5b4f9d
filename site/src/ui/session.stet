// The quarter that the page shows, and its copy in the browser's storage.
import storage
import widgets/dialog
import widgets/toasts
import ../office/diary { Diary, Note }
import ../office/holds
import ../office/quarter { Decision }
import ./clock
import ./sheet

live saved = storage.slot("quarter", Diary {}, on.outside_change: follow_other_tab())

pub var current = @saved.value.replay()

// She's being asked a question. The clock waits meanwhile.
pub var is_asking = false

// What's saved couldn't be read, and she has done nothing yet in the quarter that stands in for it.
// The slot has `found` a value once she has, even if that couldn't be saved.
pub live is_save_unreadable = @saved.is_unreadable and @saved.found is none

pub live office = @current.office
pub live today = @office.today
pub live is_over = @current.is_over()
pub live held = holds.all(@office)
pub live overdue_count = @held.count(hold => hold.is_overdue)

// Returns true if she says yes.
pub fn ask(question: Str, detail: Str, accept: Str, is_destructive: Bool = false) -> Bool {
  @is_asking = true
  clock.pause_other_tabs()
  is_sure =
    await dialog.confirm(question, detail: detail, accept: accept, is_destructive: is_destructive)
  @is_asking = false
  is_sure
}

pub fn advance(days: Int) {
  for _ in 0..days { @current.finish_day() }
  if @is_over { clock.pause() }
  save(Diary { ..@saved.value, today: @today })
}

// Returns false if another tab had changed the quarter, in which case the decision isn't made.
pub fn decide(decision: Decision) -> ignorable Bool {
  @current.decide(decision)
  save(Diary { ..@saved.value, notes: @saved.value.notes + [Note { day: @today, decision }] })
}

// A tab that was frozen can miss another's saves. A step makes sense only in the quarter that it
// was taken in, so it's then dropped, and the slot has this tab follow the other.
fn save(next: Diary) -> ignorable Bool {
  shown = copy @saved.value
  is_saved = @saved.change(it => {
    if it != shown { return false }
    it = next
    true
  })

  if not is_saved { say_overtaken() }
  is_saved
}

pub fn say_overtaken() {
  toasts.show("Another tab had changed the quarter, so nothing was done.", kind: :warning)
}

pub fn start_over(with_new_mail: Bool) {
  seed = if with_new_mail { u32(Random.below(1 << 32)) } else { @saved.value.seed }
  fresh = Diary { seed }
  @saved.set(fresh)
  show(fresh)
}

// The clock stops here when another tab moves the quarter on, so that two clocks never drive it.
fn follow_other_tab() { show(@saved.value) }

fn show(kept: Diary) {
  clock.pause()
  sheet.close()
  @current = kept.replay()
}
