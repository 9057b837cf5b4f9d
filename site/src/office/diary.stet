// All that has to be saved of a quarter. The rest follows from the seed and the decisions.
import json { Json }
import ../world/calendar
import ./quarter { Decision, Quarter }

pub type QuarterDay = Int where 0 <= it <= calendar.quarter_days

pub data Note { day: QuarterDay, decision: Decision }

pub data Diary { seed: u32 = 2, today: QuarterDay = 0, notes: List<Note> = [] }
pub Diary is Json

pub fn Diary.replay(self) -> Quarter {
  var replayed = Quarter(@seed)
  for day in 0..=@today {
    for note in @notes {
      if note.day == day { replayed.decide(note.decision) }
    }

    if day < @today { replayed.finish_day() }
  }

  replayed
}
