// Which events count for a grant, and in what order. This is the plain rule, which only claims use.
// The index in topics.stet is proved to give the same answer.
import ./calendar { Day }
import ./events { Event, rank_in_day }
import ./history { Entry }
import ./terms { Grant }

// This is the most items that Stet lets a list hold, so every ledger's events are within it. A
// proof's own lists have no limit, so it has to state this one before it can number them as the
// code does.
pub const max_list_size = 1 << 48

// Counts the jobs that an employee had left before this day.
pub spec fn jobs_left(events: [Event], employee: Str, day: Day) -> Int {
  events.count(
    event => event is :departure(departure) and departure.employee == employee and event.day() < day
  )
}

pub spec fn first_day_of(grant: Grant) -> Day {
  min(grant.granted, grant.vesting_start else grant.granted).day_number()
}

// A grant belongs to the job that its employee had on its date, or on its vesting start if that's
// earlier.
pub spec fn is_same_job(events: [Event], grant: Grant, employee: Str, day: Day) -> Bool {
  employee == grant.employee
    and jobs_left(events, employee, day) == jobs_left(events, employee, first_day_of(grant))
}

// Says whether the job that an employee has on `day` has had its first day, which is the earliest
// of its grants' dates and vesting starts.
pub spec fn has_job_begun(grants: [Grant], events: [Event], employee: Str, day: Day) -> Bool {
  grants.any(grant => is_same_job(events, grant, employee, day) and first_day_of(grant) <= day)
}

pub spec fn is_death_of(event: Event, employee: Str) -> Bool {
  event is :departure(departure) and departure.reason is :died and departure.employee == employee
}

pub spec fn has_died_before(events: [Event], employee: Str, day: Day) -> Bool {
  events.any(event => is_death_of(event, employee) and event.day() < day)
}

// Says whether an employee had left a job before the earliest death that's on record for them.
pub spec fn dies_after_leaving(events: [Event], employee: Str) -> Bool {
  events.any(
    event => is_death_of(event, employee)
      and not has_died_before(events, employee, event.day())
      and jobs_left(events, employee, event.day()) > 0
  )
}

// A departure concerns the grants of its own job. But a death after leaving concerns those of every
// job, and so does any further death, which they refuse.
pub spec fn concerns(event: Event, grant: Grant, events: [Event]) -> Bool {
  match event {
    :leave(leave) => is_same_job(events, grant, leave.employee, event.day())
    :milestone(milestone) => grant.tranches.any(tranche => tranche.needs(milestone.name))
    :sale(_) => true
    :acceleration(acceleration) => acceleration.grant == grant.id
    :departure(death) if death.reason is :died and dies_after_leaving(events, death.employee) =>
      death.employee == grant.employee
    :departure(departure) => is_same_job(events, grant, departure.employee, event.day())
    :extension(extension) => extension.grant == grant.id
    :cancellation(cancellation) => cancellation.grant == grant.id
    :exercise(exercise) => exercise.grant == grant.id
  }
}

pub spec fn numbered(events: [Event]) -> [Entry] {
  require events.size <= max_list_size
  claim result.size == events.size
  claim every at, entry in result { entry.index == at and entry.event == events[at] }

  last = events.last() else return []
  numbered(events[..events.size - 1]) + [Entry { index: events.size - 1, event: last }]
}

pub spec fn history_of(grant: Grant, events: [Event]) -> [Entry] {
  require events.size <= max_list_size

  numbered(events)
    .filter(entry => concerns(entry.event, grant, events))
    .sorted_by(entry => (entry.event.day(), rank_in_day(entry.event), entry.index))
}

pub spec fn comes_before(a: Entry, b: Entry) -> Bool {
  (a.event.day(), rank_in_day(a.event), a.index) < (b.event.day(), rank_in_day(b.event), b.index)
}

pub proof fn only_one_order(grant: Grant, events: [Event], entries: [Entry]) {
  require events.size <= max_list_size
  require is_permutation(
    entries,
    numbered(events).filter(entry => concerns(entry.event, grant, events)),
  )
  require entries.sorted(comes_before)
  claim entries == history_of(grant, events)

  spec wanted = numbered(events).filter(entry => concerns(entry.event, grant, events))
  spec history = history_of(grant, events)
  prove is_permutation(history, wanted)
  prove history.sorted(comes_before)
  prove every entry in history {
    entry.index < events.size and entry.event == events[entry.index]
  }

  permutation_sorted(entries, history, comes_before)
}
