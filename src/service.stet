// The clock that a grant's schedules run on. It stands still during unpaid leave.
import ./calendar { Day, DayAfter, Months, whole_months }

// Whole months of service. Even 0 are only served by someone who has reached the vesting start.
pub type Served = not_started | months(Months)

pub spec fn Served.is_at_most(self, other: Served) -> Bool {
  self is not :months(own) or (other is :months(others) and own <= others)
}

pub type Service {
  pub readonly start: Day,
  banked: Day,  // This is what `reached` was when the latest leave began.
  back_on: DayAfter = calendar.first_day,  // This is the day after the latest leave.
  pub readonly ends: Day,
}
  claim @start <= @banked <= max(@start, @back_on)

pub fn Service.new(start: Day, ends: Day) -> Service { Service { start, banked: start, ends } }

// Returns the date on the original schedule that the employee has reached by `day`, which can't be
// before the latest leave began. Only the days before `day` count, so an installment that's due on
// the first day of a leave has been earned.
pub fn Service.reached(self, day: Day) -> Day {
  @banked + max(0, min(day, @ends) - max(@start, @back_on))
}

pub fn Service.months(self, day: Day) -> Served {
  if min(day, @ends) < @start { :not_started } else { :months(whole_months(@start, @reached(day))) }
}

pub fn Service.is_on_leave(self, day: Day) -> Bool { day < @back_on }

// Records an unpaid leave from `first` to `last`, including both.
pub fn Service.pause(edit self, first: Day, last: Day) {
  require first <= last and not @is_on_leave(first)
  claim self == (old self).paused(first, last)
  claim @ends == old @ends and @months(first) == (old self).months(first)

  // Every later day is set back by exactly the unpaid days that would have counted as service.
  claim every day in first..=calendar.last_day {
    unpaid = max(0, min(last + 1, min(day, @ends)) - max(first, @start))
    @reached(day) == (old self).reached(day) - unpaid
  }

  self = Service { ..self, banked: @reached(first), back_on: last + 1 }
}

pub spec fn Service.paused(self, first: Day, last: Day) -> Service {
  if @is_on_leave(first) or last < first { return self }
  Service { ..self, banked: @reached(first), back_on: last + 1 }
}

// Ends the service on `last`, unless it has ended already.
pub fn Service.stop(edit self, last: Day) {
  claim @ends == min(old @ends, last) and @months(last) == (old self).months(last)

  @ends = min(@ends, last)
}

pub spec fn Service.stopped(self, last: Day) -> Service {
  Service { ..self, ends: min(@ends, last) }
}

// Months of service are never lost, and none is added once it has ended. No other proof uses this.
pub proof fn service_never_goes_back(service: Service, earlier: Day, later: Day) {
  require earlier <= later
  claim service.months(earlier).is_at_most(service.months(later))
  claim if service.ends <= earlier { service.months(earlier) == service.months(later) }
}
