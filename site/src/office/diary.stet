// All that has to be saved of a quarter. The rest follows from the seed and the decisions.
import json { Json }
import ../rules/ledger { Place }
import ../world/calendar
import ./quarter { Decision, Quarter }

pub type QuarterDay = Int where 0 <= it <= calendar.quarter_days

pub data Note { day: QuarterDay, decision: Decision }

pub data Diary { seed: u32 = 2, today: QuarterDay = 0, notes: List<Note> = [] }
pub Diary is Json

spec fn only_pays_as_noted(replayed: Quarter, notes: [Note]) -> Bool {
  every place: Place {
    if replayed.office.books.is_paid_anyway(place) {
      any note in notes { note.decision == :pay_anyway(place) }
    }
  }
    and every place: Place {
      if replayed.office.books.is_price_accepted(place) {
        supplier = replayed.office.deals[place.order].supplier
        any note in notes { note.decision == :accept_prices(supplier) }
      }
    }
}

pub fn Diary.replay(self) -> Quarter {
  claim result.office.today == @today
  claim only_pays_as_noted(result, @notes)
  claim before Quarter.decide(so_far, decision) {
    @notes.has(Note { day: so_far.office.today, decision })
  }

  var replayed = Quarter(@seed)
  for day in 0..=@today {
    invariant replayed.office.today == min(day, @today) and only_pays_as_noted(replayed, @notes)

    for note in @notes {
      invariant replayed.office.today == day and only_pays_as_noted(replayed, @notes)

      if note.day == day { replayed.decide(note.decision) }
    }

    if day < @today { replayed.finish_day() }
  }

  replayed
}
