// The clock that a grant's schedules run on.
import ./calendar { Day, Months, whole_months }

pub type Service { start: Day, pub readonly ends: Day }

pub fn Service.new(start: Day, ends: Day) -> Service { Service { start, ends } }

// Returns the date on the original schedule that the employee has reached by `day`.
pub fn Service.reached(self, day: Day) -> Day { max(@start, min(day, @ends)) }

pub fn Service.months(self, day: Day) -> Months { whole_months(@start, @reached(day)) }

pub proof fn service_never_goes_back(service: Service, earlier: Day, later: Day) {
  require earlier <= later
  claim service.months(earlier) <= service.months(later)
  claim if service.ends <= earlier { service.months(earlier) == service.months(later) }

  calendar.months_never_go_back(service.start, service.reached(earlier), service.reached(later))
}
