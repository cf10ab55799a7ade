// Days, and the lengths of time that contracts count in.
import json { Json }
import time { Date }

// A date as a count of days, so that dates can be added and subtracted.
pub type Day = time.DayNumber

// The calendar runs from the year 0 to the year 9999, and no length of time is longer than it.
pub const first_day: Day = -719_528
pub const last_day: Day = 2_932_896
pub const all_months = 120_000
pub type Days = Int where 0 <= it <= 3_652_425
pub type Months = Int where 0 <= it <= all_months

// The day after some day, which may be just past the end of the calendar.
pub type DayAfter = Int where first_day <= it <= last_day + 1

pub type Period = days(Days) | months(Months)
pub Period is Json

// Returns the last day of a period that is counted from `from`. One month from January 31 is the
// last day of February. A period that outlasts the calendar includes all that's left of it.
pub fn Period.end(self, from: Day) -> Day {
  claim result >= from
  claim if self is :days(count) { result == min(from + count, last_day) }
  claim if self is :months(count) {
    start = Date.from_day_number(from)
    end = Date.from_day_number(result)
    if month_number(start) + count > all_months {
      result == last_day
    } else {
      month_number(end) == month_number(start) + count
        and end.day == min(start.day, time.days_in_month(end.year, end.month))
    }
  }

  match self {
    :days(count) => min(from + count, last_day)
    :months(count) => {
      date = Date.from_day_number(from)
      later = date.plus_months(count) else return last_day
      later.day_number()
    }
  }
}

// January of the year 0 is month 1.
spec fn month_number(date: Date) -> Int { date.year * 12 + date.month }

// Counts the monthly anniversaries of `start` up to and including `day`. In a month that is too
// short, the anniversary is its last day, which is where this differs from `Date.months_until`.
pub fn whole_months(start: Day, day: Day) -> Months {
  require start <= day

  from = Date.from_day_number(start)
  to = Date.from_day_number(day)
  months = (to.year - from.year) * 12 + to.month - from.month
  anniversary = min(from.day, time.days_in_month(to.year, to.month))
  if to.day >= anniversary { months } else { months - 1 }
}

// A month of service is counted on the very day that it ends, and no sooner.
pub proof fn months_count_when_they_end(start: Day, day: Day, count: Months) {
  require start <= day < last_day
  claim (whole_months(start, day) >= count) == (Period.months(count).end(start) <= day)
}

// This is why an account only has to remember the latest sale.
pub proof fn later_periods_end_no_sooner(period: Period, earlier: Day, later: Day) {
  require earlier <= later
  claim period.end(earlier) <= period.end(later)
}
