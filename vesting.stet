// The library's front door: a ledger of grants and events goes in, and a statement comes out.
pub module

import json { Json }
import time { Date }
import ./src/accounts { Account }
import ./src/calendar
import ./src/checks
import ./src/clauses
import ./src/events
import ./src/history
import ./src/names
import ./src/position
import ./src/refusals
import ./src/routing { concerns, has_died_before, has_job_begun, history_of, is_death_of }
import ./src/terms
import ./src/units

// What a ledger is made of.
pub type Grant = terms.Grant
pub type Tranche = terms.Tranche
pub type Condition = terms.Condition
pub type Windows = terms.Windows
pub type Reason = terms.Reason
pub type Period = calendar.Period
pub type SingleTrigger = clauses.SingleTrigger
pub type DoubleTrigger = clauses.DoubleTrigger
pub type SpeedUp = clauses.SpeedUp
pub type Event = events.Event
pub type Leave = events.Leave
pub type Milestone = events.Milestone
pub type Sale = events.Sale
pub type Acceleration = events.Acceleration
pub type Departure = events.Departure
pub type Extension = events.Extension
pub type Cancellation = events.Cancellation
pub type Exercise = events.Exercise

// The values that those may hold.
pub type Name = terms.Name
pub type Shares = terms.Shares
pub type SomeShares = terms.SomeShares
pub type Interval = terms.Interval
pub type Days = calendar.Days
pub type Months = calendar.Months
pub type Percent = clauses.Percent

// What comes back.
pub type Standing = history.Standing
pub type Position = position.Position
pub type Refused = refusals.Refused
pub type Refusal = refusals.Refusal
pub type Place = refusals.Place
pub type NameKind = names.NameKind

// The events may be in any order.
pub data Ledger { grants: List<Grant>, events: List<Event> = [] }
pub Ledger is Json

pub data Statement {
  as_of: Date,
  standings: List<Standing>,  // There's one for each grant made by `as_of`, in the ledger's order.
  next_change: Date?,         // This is when a standing next changes, or a new one appears.
}

pub Statement is Json { writes_null = true }

// A field that isn't known is refused, so that a misspelled "cliff" can't go unnoticed.
pub fn Ledger.from_json(source: [u8]) -> Ledger fails json.Error {
  json.decode_strict<Ledger>(source) catch e { fail units.second_unit(source, e) else e }
}

// Says where every share stands at the end of `as_of`. If any grant or event is refused, even a
// later one, there's no statement. Of several mistakes, one that src/checks.stet finds is named
// first, and otherwise the first grant's that has one.
pub fn Ledger.statement(self, as_of: Date) -> Statement fails Refused {
  // No grant that has been made is left out, and each one's shares are all accounted for.
  claim if succeeds {
    result.standings.map(standing => (standing.grant, standing.position.granted))
      == @grants.filter(grant => grant.granted <= as_of).map(grant => (grant.id, grant.shares))
  }

  // Each standing is what the ledger's events make it, and so is its next change.
  claim if succeeds {
    result.as_of == as_of and every at, grant in @grants.filter(grant => grant.granted <= as_of) {
      @bears_out(result.standings[at], grant, as_of)
    }
  }

  // The statement's own next change is the first of those, or the date of a grant still to come.
  claim if succeeds {
    is_earliest(result.next_change, result.standings, @grants, as_of)
  }

  // Nobody can mistake two employees, two grants or two milestones for one.
  claim if succeeds { names.have_no_twins(@grants) }

  // No grant is dated after its employee's death.
  claim if succeeds {
    every grant in @grants {
      every event in @events {
        if is_death_of(event, grant.employee) { grant.granted.day_number() <= event.day() }
      }
    }
  }

  // A ledger is only refused for a mistake, and the statement's date makes no difference to that.
  claim succeeds == @is_valid()
  claim never panics
  claim terminates

  index = checks.checked_index(@grants, @events)
  var standings = List<Standing>(), changes = List<Date>()
  for at, grant in @grants {
    spec made = @grants[..at].filter(each => each.granted <= as_of)

    invariant standings.size == made.size
    invariant every i in 0..standings.size { @bears_out(standings[i], made[i], as_of) }
    invariant every each in @grants[..at] { @can_replay(each) }
    invariant every date: Date {
      changes.has(date) == is_change(date, standings, @grants[..at], as_of)
    }

    account = Account.open(grant) catch reason {
      fail Refused { place: :grant(at), grant: grant.id, reason }
    }

    standing = history.replay(account, index.history(grant), as_of.day_number())
    if grant.granted > as_of {
      changes.push(grant.granted)
      continue
    }

    if standing.next_change is some(date) { changes.push(date) }
    standings.push(standing)
  }

  Statement { as_of, standings, next_change: changes.min() }
}

// Says whether this is the standing that replaying just the grant's own events gives.
pub spec fn Ledger.bears_out(self, standing: Standing, grant: Grant, as_of: Date) -> Bool {
  Account.opened(grant) is some(opened)
    and history.is_true_to(standing, opened, history_of(grant, @events), as_of.day_number())
}

spec fn is_change(date: Date, standings: [Standing], grants: [Grant], as_of: Date) -> Bool {
  standings.any(standing => standing.next_change == date)
    or (date > as_of and grants.any(grant => grant.granted == date))
}

spec fn is_earliest(next: Date?, standings: [Standing], grants: [Grant], as_of: Date) -> Bool {
  (next is not some(first) or is_change(first, standings, grants, as_of)) and every date: Date {
    if is_change(date, standings, grants, as_of) { next is some(first) and first <= date }
  }
}

// Ids are unique, no two names look the same, no grant comes after a death, every event but a sale
// concerns some grant, no leave without an end comes before its job, and no grant refuses its
// events.
pub spec fn Ledger.is_valid(self) -> Bool {
  @grants.all_distinct(grant => grant.id)
    and names.have_no_twins(@grants)
    and @grants.all(
      grant => not has_died_before(@events, grant.employee, grant.granted.day_number())
    )
    and @events.all(
      event => event is :sale(_) or @grants.any(grant => concerns(event, grant, @events))
    )
    and @events.all(
      event => event is not :leave(leave)
        or leave.through is not none
        or has_job_begun(@grants, @events, leave.employee, event.day())
    )
    and @grants.all(grant => @can_replay(grant))
}

spec fn Ledger.can_replay(self, grant: Grant) -> Bool {
  Account.opened(grant) is some(opened)
    and history.account_on(opened, history_of(grant, @events), calendar.last_day) is not none
}
