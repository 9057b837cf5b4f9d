// Which invoice's sheet is open. It's drawn by invoice_sheet.stet.
import ../rules/ledger { Place }
import ./clock

pub var opened: Place? = none

pub fn open(place: Place) {
  @opened = place
  clock.pause_other_tabs()
}

pub fn close() { @opened = none }
