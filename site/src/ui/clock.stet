// The clock that moves the quarter on, and the signal by which one tab stops the others' clocks.
import page
import storage
import ./questions
import ./session
import ./sheet

pub table Pace | label: Str | day_length: Duration {
  slow         | "Slow"     | 3s
  normal       | "Normal"   | 1.5s
  fast         | "Fast"     | 500ms
}

pub var is_running = false
pub var pace = Pace.normal

// A running clock waits for a sheet or a question, and then goes on.
task keep_time {
  run while @is_running and sheet.opened is none and not questions.is_asking
  restart on @pace

  loop {
    await sleep(@pace.day_length)

    // A tab that was frozen or busy may not have heard of a stop yet.
    @last_stop.read_again()
    if not @is_running { return }
    session.advance(1)
  }
}

pub fn toggle_running() {
  should_run = not @is_running and not session.is_over

  // A stop that this tab has missed mustn't undo a later press of Run.
  @last_stop.read_again()
  @is_running = should_run
}

pub fn set_pace(chosen: Pace) { @pace = chosen }

pub fn pause() { @is_running = false }

// A tab writes a new id here to pause the other tabs' clocks. It's apart from the save, since a
// change to that would close their sheets.
live last_stop =
  storage.slot("last_stop", Text(""), shows_notice: false, on.outside_change: pause())

pub fn pause_other_tabs() { @last_stop.set(page.uuid()) }

pub fn pause_every_tab() {
  pause()
  pause_other_tabs()
}
