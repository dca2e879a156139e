// Reading periods: the parts of each year in which a magazine takes submissions.
import time { Date }

const leap_year = 2000

// A day that comes round each year.
pub data MonthDay { month: time.Month, day: time.Day }
  where day <= time.days_in_month(leap_year, month)

// Both ends are included. If `to` is before `from`, the period runs over the new year.
pub data Period { from: MonthDay, to: MonthDay }

// A day that's past the end of its month becomes that month's last.
pub fn nearest_day(month: time.Month, day: time.Day) -> MonthDay {
  MonthDay { month, day: min(day, time.days_in_month(leap_year, month)) }
}

fn MonthDay.is_after(self, other: MonthDay) -> Bool { (@month, @day) > (other.month, other.day) }

pub fn Period.has(self, date: Date) -> Bool {
  // As numbers, in which March 15 is 315.
  spec first = @from.month * 100 + @from.day
  spec last = @to.month * 100 + @to.day
  spec asked = date.month * 100 + date.day
  claim result == if first <= last { first <= asked <= last } else { not (last < asked < first) }

  day = MonthDay { month: date.month, day: date.day }
  has_begun = not @from.is_after(day)
  has_ended = day.is_after(@to)
  if @from.is_after(@to) { has_begun or not has_ended } else { has_begun and not has_ended }
}

// A magazine that names no periods reads all year.
pub fn is_in_season(periods: [Period], date: Date) -> Bool {
  periods.is_empty() or periods.any(period => period.has(date))
}

// Returns the first day after `date` on which a closed season opens, or an open one is closed. It's
// none if that isn't within a year.
pub fn next_change(periods: [Period], date: Date) -> Date? {
  claim if result is some(day) {
    day > date and is_in_season(periods, day) != is_in_season(periods, date)
  }

  // No earlier change is passed over.
  claim every days in 1..=366 {
    if date.plus_days(days) is some(day)
        and is_in_season(periods, day) != is_in_season(periods, date) {
      result is some(first) and first <= day
    }
  }

  if periods.is_empty() { return none }
  was_in_season = is_in_season(periods, date)
  for days in 1..=366 {
    later = try date.plus_days(days)
    if is_in_season(periods, later) != was_in_season { return later }
  }

  none
}
