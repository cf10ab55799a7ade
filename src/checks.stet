// Looks for the mistakes that take a whole ledger to see. Those of one grant are found as it's
// replayed, and those of one field as it's read.
import time { Date }
import ./events { Event }
import ./jobs { Departures }
import ./names { NameKind, appearance, has_name, have_no_twins, is_used, look_different }
import ./refusals { Refusal, Refused }
import ./routing { concerns, has_died_before, has_job_begun }
import ./terms { Grant }
import ./topics { Index }

// Returns the index of a ledger's events, if it passes every check.
//
// Only the first mistake that's found is named, so the order of these checks decides what a user
// is told. They all come before any replay, so that a mistake is named in place of the events that
// it makes impossible.
pub fn checked_index(grants: [Grant], events: [Event]) -> Index fails Refused {
  claim if succeeds {
    result.events() == events and grants.all(grant => result.covers(grant))
  }

  check_ids(grants)
  check_twins(grants)
  departures = Departures.of(events)
  check_deaths(grants, departures)
  index = Index(grants, events, departures)  // This refuses an event that concerns no grant.
  check_endless_leaves(grants, events, index.departures)
  index
}

fn check_ids(grants: [Grant]) fails Refused {
  claim succeeds == grants.all_distinct(grant => grant.id)

  var seen = Set<Text>()
  for at, grant in grants {
    invariant every id: Text { seen.has(id) == grants[..at].any(each => each.id == id) }

    if seen.has(grant.id) {
      fail Refused { place: :grant(at), grant: grant.id, reason: :id_taken }
    }

    seen.add(grant.id)
  }
}

fn check_twins(grants: [Grant]) fails Refused {
  claim succeeds == have_no_twins(grants)

  for kind in NameKind.all { check_twins_of_kind(grants, kind) }
}

// A name as it was first written, and the index of that grant.
type FirstUse { name: Text, grant: Size }

fn check_twins_of_kind(grants: [Grant], kind: NameKind) fails Refused {
  claim succeeds == look_different(grants, kind)

  // Most ledgers write every name just as it appears, and so need no index.
  if grants.all(grant => names_in(grant, kind).all(name => appearance(name) == name)) { return }

  var first_uses = Map<Text, FirstUse>()
  for at, grant in grants {
    invariant every name: Text {
      if is_used(grants[..at], kind, name) { first_uses.get(appearance(name))?.name == name }
    }

    used = names_in(grant, kind)
    for done, name in used {
      invariant every look, first in first_uses {
        is_used(grants, kind, first.name) and appearance(first.name) == look
      }

      invariant every each: Text {
        if is_used(grants[..at], kind, each) or used[..done].has(each) {
          first_uses.get(appearance(each))?.name == each
        }
      }

      first = first_uses.get_or_insert(appearance(name), FirstUse { name, grant: at })
      if first.name != name {
        reason: Refusal = :looks_the_same(kind, name, first.grant)
        fail Refused { place: :grant(at), grant: grant.id, reason }
      }
    }
  }
}

fn names_in(grant: Grant, kind: NameKind) -> List<Text> {
  claim every name: Text { result.has(name) == has_name(grant, kind, name) }

  match kind {
    :id => [grant.id]
    :employee => [grant.employee]
    :milestone => grant.tranches.filter_map(tranche => tranche.condition?.milestone)
  }
}

// A later grant would count as a new job, in which someone who has died would go on earning shares.
fn check_deaths(grants: [Grant], departures: Departures) fails Refused {
  claim succeeds == every grant in grants {
    not has_died_before(departures.events, grant.employee, grant.granted.day_number())
  }

  for at, grant in grants {
    if departures.first_death(grant.employee) is some(died) and died < grant.granted.day_number() {
      reason: Refusal = :granted_after_death(Date.from_day_number(died))
      fail Refused { place: :grant(at), grant: grant.id, reason }
    }
  }
}

// A leave counts for every grant of its job, however much later that is made. So one with no end
// has to wait for the job's first day, or a stray date would stop the whole job from ever vesting.
fn check_endless_leaves(grants: [Grant], events: [Event], departures: Departures) fails Refused {
  proved require departures.events == events
  proved require every event in events {
    event is :sale(_) or grants.any(grant => concerns(event, grant, events))
  }

  claim succeeds == every event in events {
    if event is :leave(leave) and leave.through is none {
      has_job_begun(grants, events, leave.employee, event.day())
    }
  }

  first_days = departures.first_days(grants)
  for at, event in events {
    if event is :leave(leave) and leave.through is none {
      job = departures.job(leave.employee, event.day())
      first_day = first_days.get(job) else panic("every leave's job has a grant")
      if event.day() < first_day {
        reason: Refusal = :endless_leave_before_job(Date.from_day_number(first_day))
        fail Refused { place: :event(at), reason }
      }
    }
  }
}
