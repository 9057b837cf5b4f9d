// The quarter's working days. Day 0 is the Monday of week 1, and weekends aren't counted.
import time
import ../rules/papers { Day }

pub const days_a_week = 5
pub const weeks = 13
pub const quarter_days = weeks * days_a_week

// The office has been running for a while when the quarter opens, so it has holds and a history.
pub const first_day = -25

// The weeks around this date have no holiday that would close a warehouse.
const opening = time.Date { year: 2027, month: 3, day: 1 }
const weekdays = ["Mon", "Tue", "Wed", "Thu", "Fri"]
const months = ["Jan", "Feb", "Mar", "Apr", "May", "Jun", "Jul", "Aug", "Sep", "Oct", "Nov", "Dec"]

pub fn week_of(day: Day) -> Int { day.floor_div(days_a_week) + 1 }

pub fn monday_of(week: Int) -> Day { (week - 1) * days_a_week }

pub fn date(day: Day) -> Text {
  offset = day.floor_div(days_a_week) * 7 + day.floor_mod(days_a_week)
  found = opening.plus_days(offset) else panic("the day is far outside the quarter")
  "{months[found.month - 1]} {found.day}"
}

pub fn full_date(day: Day) -> Text { "{weekdays[day.floor_mod(days_a_week)]}, {date(day)}" }

expect [-1, 0, 4, 5, 64].map(day => full_date(day))
  == ["Fri, Feb 26", "Mon, Mar 1", "Fri, Mar 5", "Mon, Mar 8", "Fri, May 28"]

expect [-1, 0, 4, 5, 64].map(day => week_of(day)) == [0, 1, 1, 2, 13]
