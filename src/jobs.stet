// Tells an employee's jobs apart, by the departures between them.
import ./calendar { Day }
import ./events { Event }
import ./routing { has_died_before, is_death_of, jobs_left, max_list_size }
import ./terms { Grant }

// Someone who is hired again has a new job, which the old one's leaves and departure don't touch.
pub data Job { employee: Text, earlier_jobs: Size }

// Says whether the employee had never left before this job.
pub fn Job.is_first(self) -> Bool { @earlier_jobs == 0 }

// The days on which each employee left a job, and the day of their first death.
pub type Departures {
  days: Map<Text, List<Day>>,
  deaths: Map<Text, Day>,
  pub readonly events: ProofOnly<List<Event>>,
}
  claim @events.size <= max_list_size
  claim every _, days in @days { days.is_sorted() }
  claim every employee: Text {
    every day: Day {
      jobs_left(@events, employee, day)
        == if @days.get(employee) is some(days) { days.count(left => left < day) } else { 0 }
    }
  }

  claim every employee: Text { is_first_death(@deaths.get(employee), employee, @events) }

pub fn Departures.of(events: [Event]) -> Departures {
  claim result.events == events

  var by_employee = Map<Text, List<Day>>()
  for at, event in events {
    invariant every employee: Text {
      every day: Day {
        jobs_left(events[..at], employee, day)
          == if by_employee.get(employee) is some(days) {
            days.count(left => left < day)
          } else {
            0
          }
      }
    }

    if event is :departure(departure) {
      by_employee.get_or_insert(departure.employee, []).push(event.day())
    }
  }

  for _, edit days in by_employee { days.sort() }
  Departures { days: by_employee, deaths: first_deaths(events), events: proof_only(events) }
}

fn first_deaths(events: [Event]) -> Map<Text, Day> {
  claim every employee: Text { is_first_death(result.get(employee), employee, events) }

  var deaths = Map<Text, Day>()
  for at, event in events {
    invariant every employee: Text { is_first_death(deaths.get(employee), employee, events[..at]) }

    if event is :departure(departure) and departure.reason is :died {
      edit earliest = deaths.get_or_insert(departure.employee, event.day())
      earliest = min(earliest, event.day())
    }
  }

  deaths
}

// None means that the employee hasn't died.
spec fn is_first_death(day: Day?, employee: Str, events: [Event]) -> Bool {
  if day is some(died) {
    events.any(event => is_death_of(event, employee) and event.day() == died)
      and not has_died_before(events, employee, died)
  } else {
    not events.any(event => is_death_of(event, employee))
  }
}

// Returns the job that an employee has on `day`, or would have if they were hired again.
pub fn Departures.job(self, employee: Str, day: Day) -> Job {
  claim never panics
  claim result.employee == employee and result.earlier_jobs == jobs_left(@events, employee, day)

  days = @days.get(employee) else return Job { employee, earlier_jobs: 0 }
  earlier_jobs = days.partition_point(left => left < day)
  prove days.is_partitioned(left => left < day)
  prove days[..earlier_jobs].count(left => left < day) == earlier_jobs
  Job { employee, earlier_jobs }
}

// Returns the day of the earliest death that's on record for an employee.
pub fn Departures.first_death(self, employee: Str) -> Day? { @deaths.get(employee) }

pub fn Departures.dies_after_leaving(self, employee: Str) -> Bool {
  claim result == routing.dies_after_leaving(@events, employee)

  @first_death(employee) is some(died) and not @job(employee, died).is_first()
}

// Returns the first day of each job that has a grant.
pub fn Departures.first_days(self, grants: [Grant]) -> Map<Job, Day> {
  claim every job: Job { @is_first_day(result.get(job), job, grants) }

  var first_days = Map<Job, Day>()
  for at, grant in grants {
    invariant every job: Job { @is_first_day(first_days.get(job), job, grants[..at]) }

    day = grant.first_day()
    edit earliest = first_days.get_or_insert(@job(grant.employee, day), day)
    earliest = min(earliest, day)
  }

  first_days
}

// None means that the job has no grant.
pub spec fn Departures.is_first_day(self, day: Day?, job: Job, grants: [Grant]) -> Bool {
  (day is none
      or grants.any(
        grant => @job(grant.employee, grant.first_day()) == job and grant.first_day() == day
      ))
    and every grant in grants {
      if @job(grant.employee, grant.first_day()) == job {
        day is some(first) and first <= grant.first_day()
      }
    }
}
