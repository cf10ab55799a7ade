// Shows which grants a death concerns, and compares a grant's history with the same one, less a
// death that came after leaving its job.
import ../accounts { Account }
import ../calendar { Day }
import ../events { Event }
import ../facts { past_of }
import ../history { Entry, position_on }
import ../routing { concerns, first_day_of, history_of, is_death_of, jobs_left, max_list_size }
import ../terms { Grant }
import ../../vesting { Ledger }
import ./replays
import ./striking { account_after, events_of, without }

pub proof fn a_death_concerns_every_grant(ledger: Ledger, grant: Grant, death: Event) {
  require ledger.is_valid() and ledger.grants.has(grant)
  require ledger.events.has(death) and is_death_of(death, grant.employee)
  claim concerns(death, grant, ledger.events)

  // Someone who dies without ever having left has had just one job.
  events = ledger.events
  employee = grant.employee
  if not routing.dies_after_leaving(events, employee)
      and events.filter(event => is_death_of(event, employee)).min_by(event => event.day())
        is some(first) {
    prove not routing.has_died_before(events, employee, first.day())
    prove jobs_left(events, employee, first.day()) == 0
    prove every each in ledger.grants {
      if each.employee == employee { jobs_left(events, employee, first_day_of(each)) == 0 }
    }
  }
}

// Says whether `struck` lacks just the employee's one death, which came after this grant's job.
pub spec fn lacks_a_death_after_leaving(
  grant: Grant,
  events: [Event],
  at: Size,
  struck: [Event],
) -> Bool {
  at < events.size <= max_list_size
    and struck == events[..at] + events[at + 1..]
    and is_death_of(events[at], grant.employee)
    and not struck.any(event => is_death_of(event, grant.employee))
    and struck.any(
      event => event is :departure(_)
        and concerns(event, grant, events)
        and event.day() < events[at].day()
    )
}

pub proof fn a_death_routes_nothing_else(grant: Grant, events: [Event], at: Size, struck: [Event]) {
  require lacks_a_death_after_leaving(grant, events, at, struck)
  claim striking.is_struck(grant, events, at, struck)

  died = events[at].day()
  employee = grant.employee
  prove every day: Day {
    jobs_left(events, employee, day)
      == jobs_left(struck, employee, day) + if died < day { 1 } else { 0 }
  }

  // The grant's job had ended before the death, so no day that the death renumbers was part of it.
  if struck.first_where(
    event => event is :departure(_) and concerns(event, grant, events) and event.day() < died
  ) is some(left) {
    prove left is :departure(departure)
      and departure.employee == employee
      and departure.reason is not :died
    prove jobs_left(events, employee, left.day())
      == jobs_left(events, employee, first_day_of(grant))
    prove every day: Day {
      if left.day() < day {
        jobs_left(struck, employee, left.day()) < jobs_left(struck, employee, day)
      }
    }
  }
}

pub proof fn a_death_only_adds_time(
  opened: Account,
  grant: Grant,
  events: [Event],
  at: Size,
  struck: [Event],
  day: Day,
) {
  require lacks_a_death_after_leaving(grant, events, at, struck)
  require Account.opened(grant) == opened
  claim if position_on(opened, history_of(grant, events), day) is some(position)
      and position_on(opened, history_of(grant, struck), day) is some(otherwise) {
    position.differs_only_by_more_time(otherwise)
      and (day >= events[at].day() or position == otherwise)
  }

  death = events[at]
  a_death_routes_nothing_else(grant, events, at, struck)
  if day < death.day() {
    striking.striking_changes_no_account(opened, grant, events, at, struck, day)
  } else if history.account_on(opened, history_of(grant, events), day) is some(account)
      and history.account_on(opened, history_of(grant, struck), day) is some(other)
      and account.today <= day
      and other.today <= day {
    striking.striking_skips_one_entry(opened, grant, events, at, struck, day)
    striking.history_sorts_what_counts(grant, events, day)
    a_history_makes_an_estate(opened, striking.history_by(grant, events, day), at, death)
    replays.account_reflects_the_ledger(grant, events, day)
    prove facts.has_left_by(past_of(grant, events, day), death.day() - 1)
    accounts.nobody_leaves_after_having_left(account, past_of(grant, events, day), death.day())

    // So either the two accounts are the same, or one is the other's estate.
    if account.is_estate_of(other) { accounts.an_estate_loses_nothing(account, other, day) }
  }
}

// The death has yet to come, or was itself the departure, or has left an estate.
proof fn a_history_makes_an_estate(opened: Account, entries: [Entry], at: Size, death: Event) {
  require death is :departure(_)
  require every entry in entries { entry.index != at or entry.event == death }
  claim if account_after(opened, events_of(entries)) is some(account)
      and account_after(opened, events_of(without(entries, at))) is some(other) {
    account == other or account.has_left_on(death.day()) or account.is_estate_of(other)
  }

  if entries.last() is some(last) {
    rest = entries[..entries.size - 1]
    a_history_makes_an_estate(opened, rest, at, death)
    prove events_of(entries) == events_of(rest) + [last.event]
    prove events_of(without(entries, at))
      == events_of(without(rest, at)) + if last.index != at { [last.event] } else { [] }
    if account_after(opened, events_of(rest)) is some(before)
        and before.after(last.event) is some(after)
        and account_after(opened, events_of(without(rest, at))) is some(other) {
      if before.is_estate_of(other) {
        accounts.an_estate_stays_one(before, other, last.event)
      } else if last.index == at {
        accounts.a_death_makes_an_estate(before, death, after)
      }
    }
  }
}
