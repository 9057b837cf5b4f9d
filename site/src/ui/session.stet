// The quarter that the page shows, and its copy in the browser's storage, which every tab shares.
import storage
import widgets/toasts
import ../office/diary { Diary, Note }
import ../office/holds
import ../office/office { Office }
import ../office/quarter { Decision }
import ../rules/ledger { Place }
import ./clock
import ./sheet

live saved = storage.slot("quarter", Diary {}, on.outside_change: follow_other_tab())

// What's saved couldn't be read, and she has done nothing yet in the quarter that stands in for it.
// The slot has `found` a value once she has, even if that couldn't be saved.
pub live is_save_unreadable = @saved.is_unreadable and @saved.found is none

pub var current = @saved.value.replay()

pub live office = @current.office
pub live today = @office.today
pub live is_over = @current.is_over()
pub live held = holds.all(@office)
pub live overdue_count = @held.count(hold => hold.is_overdue)

pub fn advance(days: Int) {
  for _ in 0..days { @current.finish_day() }
  if @is_over { clock.pause() }
  save(Diary { ..@saved.value, today: @today })
}

// Returns false if another tab had changed the quarter, in which case the decision isn't made.
pub fn decide(decision: Decision) -> ignorable Bool {
  @current.decide(decision)
  save(Diary { ..@saved.value, notes: @saved.value.notes + [Note { day: @today, decision }] })
}

// This replaces whatever is saved, so no other tab can overtake it.
pub fn start_over(with_new_invoices: Bool) {
  seed = if with_new_invoices { u32(Random.below(1 << 32)) } else { @saved.value.seed }
  fresh = Diary { seed }
  @saved.set(fresh)
  show(fresh)
}

// The clock pauses here when another tab moves the quarter on, so that two clocks never drive it.
fn follow_other_tab() { show(@saved.value) }

fn show(kept: Diary) {
  clock.pause()
  sheet.close()
  @current = kept.replay()
}

// A step makes sense only in the quarter that it was taken in, so it's dropped if another tab has
// overtaken it. `decide_if` finds a change that this tab followed while a question was up, and
// `save` finds one that it never heard of.

// What she went by when she said yes.
pub type Premise = sheet_is_open(Place) | office_is(Office)

pub fn decide_if(premise: Premise, decision: Decision) {
  is_still_so = match premise {
    // Following any save of another tab's closes the sheet.
    :sheet_is_open(place) => sheet.opened == place
    // The question's sums hold for as long as the office is the same, whatever has been saved.
    :office_is(asked_about) => @office == asked_about
  }

  if is_still_so { decide(decision) } else { say_overtaken() }
}

// A tab that was frozen can miss another's saves. The slot then has this tab follow the other.
fn save(next: Diary) -> ignorable Bool {
  shown = copy @saved.value
  is_saved = @saved.change(it => {
    if it != shown { return false }
    it = next
    true
  })

  if not is_saved { say_overtaken() }
  is_saved
}

fn say_overtaken() {
  toasts.show("Another tab had changed the quarter, so nothing was done.", kind: :warning)
}
