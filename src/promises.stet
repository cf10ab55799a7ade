// What an employee can rely on in a statement, in terms of the ledger's own events. Each promise is
// about a valid ledger or a standing that it bears out. `Ledger.statement` claims that it accepts
// no other ledger, and lists no other standing.
import time { Date }
import ./accounts
import ./calendar { Day }
import ./events { Event, Exercise }
import ./facts { past_of }
import ./history { Standing }
import ./proofs/deaths
import ./proofs/replays
import ./proofs/striking
import ./routing
import ./terms { Grant }
import ../vesting { Ledger }

// The exercised shares are the purchases on record, and those never come to more than has vested.
pub proof fn nobody_buys_more_than_has_vested(
  ledger: Ledger,
  grant: Grant,
  as_of: Date,
  standing: Standing,
) {
  require ledger.bears_out(standing, grant, as_of)

  spec bought = facts.shares_bought(past_of(grant, ledger.events, as_of.day_number()))
  claim standing.position.exercised == bought and bought <= standing.position.vested()

  replays.account_reflects_the_ledger(grant, ledger.events, as_of.day_number())
}

// What has vested or been bought is never taken back, and what was lost never returns.
pub proof fn a_later_statement_takes_nothing_back(
  ledger: Ledger,
  grant: Grant,
  earlier: (Date, Standing),
  later: (Date, Standing),
) {
  require earlier.0 <= later.0
  require ledger.bears_out(earlier.1, grant, earlier.0)
    and ledger.bears_out(later.1, grant, later.0)
  claim later.1.position.can_follow(earlier.1.position)

  replays.history_is_in_order(grant, ledger.events)
  if accounts.Account.opened(grant) is some(opened) {
    replays.shares_move_one_way(
      opened,
      routing.history_of(grant, ledger.events),
      earlier.0.day_number(),
      later.0.day_number(),
    )
  }
}

// Unless a clause's triggers or an acceleration are on record, exactly what the schedule says has
// vested. So a leave delays vesting by just its own days, and nothing vests before a cliff or a
// milestone, or after a departure or a cancellation.
pub proof fn vesting_follows_paid_service(
  ledger: Ledger,
  grant: Grant,
  as_of: Date,
  standing: Standing,
) {
  require ledger.bears_out(standing, grant, as_of) and grant.granted <= as_of

  spec past = past_of(grant, ledger.events, as_of.day_number())
  claim if not facts.is_sped_up(grant, past) {
    standing.position.vested() == facts.scheduled(grant, past, as_of.day_number())
  }

  day = as_of.day_number()
  replays.account_reflects_the_ledger(grant, ledger.events, day)
  if replays.account_of(grant, ledger.events, day) is some(account) {
    accounts.vesting_is_as_scheduled(account, past, day)
  }
}

// Unless a clause or an acceleration speeds it up, nothing vests before my vesting start.
pub proof fn nothing_vests_before_the_vesting_start(
  ledger: Ledger,
  grant: Grant,
  as_of: Date,
  standing: Standing,
) {
  require ledger.bears_out(standing, grant, as_of) and grant.granted <= as_of
  require not facts.is_sped_up(grant, past_of(grant, ledger.events, as_of.day_number()))
  claim if grant.vesting_start is some(start) and as_of < start { standing.position.vested() == 0 }

  vesting_follows_paid_service(ledger, grant, as_of, standing)
}

// A leave with no end never holds up a job whose first day comes after the leave's date. So on any
// day before that, I can only be away on a leave whose end is on record.
pub proof fn no_job_is_frozen_before_it_begins(ledger: Ledger, grant: Grant, day: Day) {
  require ledger.is_valid()
  require every other in ledger.grants {
    if routing.is_same_job(ledger.events, other, grant.employee, routing.first_day_of(grant)) {
      day < other.granted.day_number() and day < facts.start_of(other)
    }
  }

  claim every event in past_of(grant, ledger.events, day) {
    if event is :leave(leave) { leave.through is not none }
  }
}

// Without both a sale and a dismissal in its window, a double trigger vests nothing, whatever other
// clause has fired: just as much has vested as if the grant had never had one.
pub proof fn a_double_trigger_needs_both_events(
  ledger: Ledger,
  grant: Grant,
  as_of: Date,
  standing: Standing,
) {
  require ledger.bears_out(standing, grant, as_of)

  spec day = as_of.day_number()
  spec plain = Grant { ..grant, double_trigger: none }
  claim if not facts.has_both_triggers(grant, past_of(grant, ledger.events, day)) {
    accounts.Account.opened(plain) is some(opened)
      and history.position_on(opened, routing.history_of(grant, ledger.events), day)
        is some(position)
      and position.vested() == standing.position.vested()
  }

  if not facts.has_both_triggers(grant, past_of(grant, ledger.events, day)) {
    replays.ledger_ignores_an_idle_clause(grant, ledger.events, day)
  }
}

// However one day's events are listed, an employee leaves only after that day's leave, milestones,
// sale and acceleration have counted. An extension and then a cancellation come next, and the
// employee buys only after all that could vest has done so.
pub proof fn a_days_events_count_before_leaving_or_buying(
  ledger: Ledger,
  grant: Grant,
  earlier: Size,
  later: Size,
) {
  spec entries = routing.history_of(grant, ledger.events)
  claim if earlier < later < entries.size {
    first = entries[earlier].event
    second = entries[later].event
    first.day() < second.day() or match first {
      :acceleration(_) => second is not (:leave(_) | :milestone(_) | :sale(_))
      :departure(_) => second is :departure(_) | :extension(_) | :cancellation(_) | :exercise(_)
      :extension(_) => second is :extension(_) | :cancellation(_) | :exercise(_)
      :cancellation(_) => second is :cancellation(_) | :exercise(_)
      :exercise(_) => second is :exercise(_)
      :leave(_) | :milestone(_) | :sale(_) => true
    }
  }
}

// No purchase is dated after the last window closed, and nothing is shown as exercisable then.
pub proof fn nobody_buys_after_the_window(
  ledger: Ledger,
  grant: Grant,
  as_of: Date,
  standing: Standing,
) {
  require ledger.bears_out(standing, grant, as_of)

  spec day = as_of.day_number()
  spec past = past_of(grant, ledger.events, day)
  claim every event in past {
    if event is :exercise(_) { facts.is_any_window_open(grant, past, event.day()) }
  }

  claim if not facts.is_any_window_open(grant, past, day) { standing.position.exercisable == 0 }

  replays.account_reflects_the_ledger(grant, ledger.events, day)
}

// Nothing expires before the first window closes, and until the employee leaves or the grant
// expires or is cancelled, only a tranche that has missed its deadline is forfeited.
pub proof fn nothing_is_lost_early(ledger: Ledger, grant: Grant, as_of: Date, standing: Standing) {
  require ledger.bears_out(standing, grant, as_of)

  spec day = as_of.day_number()
  spec past = past_of(grant, ledger.events, day)
  claim if facts.is_first_window_open(grant, past, day) { standing.position.expired == 0 }
  claim if as_of <= grant.expires
      and not facts.has_left_by(past, day)
      and not facts.is_cancelled_by(past, day) {
    standing.position.forfeited <= facts.missed(grant, past, day)
  }

  replays.account_reflects_the_ledger(grant, ledger.events, day)
  if replays.account_of(grant, ledger.events, day) is some(account) {
    accounts.shares_last_as_long_as_promised(account, past, day)
  }
}

// Shares don't stay unvested after the expiry or a cancellation, or after a departure unless a sale
// could still vest them. Nor do those that have missed a deadline, unless that may have been
// waived.
pub proof fn what_cant_vest_is_forfeited(
  ledger: Ledger,
  grant: Grant,
  as_of: Date,
  standing: Standing,
) {
  require ledger.bears_out(standing, grant, as_of)

  spec day = as_of.day_number()
  spec past = past_of(grant, ledger.events, day)
  claim if as_of > grant.expires
      or facts.is_cancelled_by(past, day)
      or (facts.has_left_by(past, day) and not facts.could_await_a_sale(grant, past, day)) {
    standing.position.unvested == 0
  }

  claim if not facts.may_be_waived(grant, past) {
    standing.position.forfeited >= facts.missed(grant, past, day)
  }

  replays.account_reflects_the_ledger(grant, ledger.events, day)
  if replays.account_of(grant, ledger.events, day) is some(account) {
    accounts.forfeits_come_on_time(account, past, day)
  }
}

// A decision changes none of my counts before its date, and none of another grant's: they're what
// they would be if it were struck from the ledger, wherever it's listed.
pub proof fn a_decision_changes_no_other_count(
  ledger: Ledger,
  at: Size,
  struck: Ledger,
  grant: Grant,
  as_of: Date,
  standing: Standing,
  otherwise: Standing,
) {
  require at < ledger.events.size
  require struck.events == ledger.events[..at] + ledger.events[at + 1..]
  require match ledger.events[at] {
    :acceleration(decision) => as_of < decision.date or decision.grant != grant.id
    :extension(decision) => as_of < decision.date or decision.grant != grant.id
    :cancellation(decision) => as_of < decision.date or decision.grant != grant.id
    else => false
  }

  require ledger.bears_out(standing, grant, as_of) and struck.bears_out(otherwise, grant, as_of)
  claim standing.position == otherwise.position

  if accounts.Account.opened(grant) is some(opened) {
    striking.only_departures_route(grant, ledger.events, at, struck.events)
    striking.striking_changes_no_account(
      opened,
      grant,
      ledger.events,
      at,
      struck.events,
      as_of.day_number(),
    )
  }
}

// After a cancellation, nothing more of that grant vests.
pub proof fn nothing_vests_after_a_cancellation(
  ledger: Ledger,
  grant: Grant,
  earlier: (Date, Standing),
  later: (Date, Standing),
) {
  require earlier.0 <= later.0
  require ledger.bears_out(earlier.1, grant, earlier.0)
    and ledger.bears_out(later.1, grant, later.0)
  require ledger.events.any(
    event => event is :cancellation(decision)
      and decision.grant == grant.id
      and decision.date <= earlier.0
  )
  claim later.1.position.vested() == earlier.1.position.vested()

  what_cant_vest_is_forfeited(ledger, grant, earlier.0, earlier.1)
  a_later_statement_takes_nothing_back(ledger, grant, earlier, later)
}

// Whatever the board decides, nothing is bought after the grant's expiry, or after a cancellation
// that includes vested shares.
pub proof fn nobody_buys_after_the_grant_ends(ledger: Ledger, grant: Grant, purchase: Exercise) {
  require ledger.is_valid() and ledger.grants.has(grant)
  require ledger.events.has(:exercise(purchase)) and purchase.grant == grant.id
  claim purchase.date <= grant.expires
  claim every event in ledger.events {
    if event is :cancellation(decision)
        and decision.grant == grant.id
        and decision.includes_vested {
      purchase.date <= decision.date
    }
  }

  replays.account_reflects_the_ledger(grant, ledger.events, calendar.last_day)
  past = past_of(grant, ledger.events, calendar.last_day)
  prove past.has(:exercise(purchase))
  prove not facts.is_closed_by(past, purchase.date.day_number() - 1)
  prove every event in ledger.events {
    if event is :cancellation(decision) and decision.grant == grant.id { past.has(event) }
  }
}

// Nobody goes on earning shares after dying: each of their grants has had its last day of service.
pub proof fn service_ends_with_a_death(ledger: Ledger, grant: Grant, death: Event, day: Day) {
  require ledger.is_valid() and ledger.grants.has(grant)
  require ledger.events.has(death) and routing.is_death_of(death, grant.employee)
  require death.day() <= day
  claim facts.has_left_by(past_of(grant, ledger.events, day), death.day())

  deaths.a_death_concerns_every_grant(ledger, grant, death)
}

// A second death is always refused.
pub proof fn nobody_dies_twice(ledger: Ledger, employee: Str) {
  require ledger.is_valid()
  claim ledger.events.count(event => routing.is_death_of(event, employee)) <= 1

  if ledger.grants.first_where(grant => grant.employee == employee) is some(grant) {
    prove every event in ledger.events {
      if routing.is_death_of(event, employee) { routing.concerns(event, grant, ledger.events) }
    } by {
      deaths.a_death_concerns_every_grant(ledger, grant, event)
    }

    replays.account_reflects_the_ledger(grant, ledger.events, calendar.last_day)
    prove ledger.events.count(event => routing.is_death_of(event, employee))
      == facts.deaths(past_of(grant, ledger.events, calendar.last_day))
  }
}

// Dying after I've left a job never shortens the time to buy that job's shares, vests and forfeits
// none of them, and changes no count before its date. That's compared with the ledger that has no
// death of mine, wherever it's listed.
pub proof fn dying_after_leaving_only_adds_time(
  ledger: Ledger,
  at: Size,
  struck: Ledger,
  grant: Grant,
  as_of: Date,
  standing: Standing,
  otherwise: Standing,
) {
  require at < ledger.events.size
  require struck.events == ledger.events[..at] + ledger.events[at + 1..]
  require routing.is_death_of(ledger.events[at], grant.employee)
  require not struck.events.any(event => routing.is_death_of(event, grant.employee))
  require struck.events.any(
    event => event is :departure(_)
      and routing.concerns(event, grant, ledger.events)
      and event.day() < ledger.events[at].day()
  )

  require ledger.bears_out(standing, grant, as_of) and struck.bears_out(otherwise, grant, as_of)
  claim standing.position.exercisable >= otherwise.position.exercisable
  claim standing.position.expired <= otherwise.position.expired
  claim standing.position.vested() == otherwise.position.vested()
  claim standing.position.forfeited == otherwise.position.forfeited
  claim if as_of.day_number() < ledger.events[at].day() { standing.position == otherwise.position }

  if accounts.Account.opened(grant) is some(opened) {
    deaths.a_death_only_adds_time(
      opened,
      grant,
      ledger.events,
      at,
      struck.events,
      as_of.day_number(),
    )
  }
}
