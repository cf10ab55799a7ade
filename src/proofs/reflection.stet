// What an account's fields say about the events that it has been given, one event at a time.
part of accounts

pub spec fn Account.reflects(self, past: [Event]) -> Bool {
  @exercised == facts.shares_bought(past)
    and facts.deaths(past) == (if @died is not none or @departure?.reason == :died { 1 } else { 0 })
    and @reflects_triggers(past)
    and @reflects_service(past)
    and @reflects_lots(past)
    and @reflects_windows(past)
}

spec fn Account.reflects_triggers(self, past: [Event]) -> Bool {
  past.all(event => event.day() <= @today)
    and past.all(
      event => event is not :departure(departure)
        or @departure == departure
        or (departure.reason is :died and @died == event.day())
    )
    and (@died is not some(died)
      or past.any(
        event => event is :departure(death) and death.reason is :died and event.day() == died
      ))
    and (@departure is not some(departure)
      or past.any(event => event is :departure(same) and same == departure))
    and (@sale is not some(sale) or past.any(event => event is :sale(_) and event.day() == sale))
    and past.all(
      event => event is not :cancellation(_) or (@cancelled is some(first) and first <= event.day())
    )
    and (@cancelled is not some(first)
      or past.any(event => event is :cancellation(_) and event.day() == first))
}

spec fn Account.reflects_service(self, past: [Event]) -> Bool {
  @service.start == facts.start_of(@grant)
    and @service.ends == min(
      @grant.expires.day_number(),
      min(@departure?.date.day_number() else calendar.last_day, @cancelled else calendar.last_day),
    )
    and @service.reached(@today) == @service.start + facts.paid_days(@grant, past, @today)
    and every day in @today..=calendar.last_day {
      @service.is_on_leave(day) == facts.is_away(past, day)
    }
}

spec fn Account.reflects_lots(self, past: [Event]) -> Bool {
  every lot in @lots {
    is_met = facts.is_met(lot.tranche, @grant, past)
    (facts.is_sped_up(@grant, past) or lot.is_on_schedule())
      and if facts.may_be_waived(@grant, past) {
        not (is_met and lot.is_waiting)
      } else {
        is_met == not lot.is_waiting
      }
  }
}

spec fn Account.reflects_windows(self, past: [Event]) -> Bool {
  @reflects_window_ends(past)
    and facts.is_any_window_open(@grant, past, @buy_by)
    and past.all(event => event is not :exercise(_) or event.day() <= @buy_by)
}

// Neither window ends while the first one should still be open.
spec fn Account.reflects_window_ends(self, past: [Event]) -> Bool {
  past.all(
    event => event is not :extension(_) or (@departure is not none and event.day() <= @buy_by)
  )
    and @has_a_gap_after(@buy_by, past)
    and (@first_window.unbought == 0 or @has_a_gap_after(@first_window.buy_by, past))
}

spec fn Account.has_a_gap_after(self, last: Day, past: [Event]) -> Bool {
  facts.is_past_all_windows(@grant, past, last + 1)
    or (@departure is some(departure)
      and facts.window_end(@grant, departure.reason, departure.date.day_number()) <= last
      and not facts.is_extended_into(past, last + 1)
      and not facts.is_inherited_into(@grant, past, last + 1))
}

pub proof fn a_new_account_reflects_nothing(grant: Grant, account: Account) {
  require Account.opened(grant) == account
  claim account.reflects([]) and account.grant == grant and account.today == calendar.first_day
}

pub proof fn each_event_is_reflected(before: Account, past: [Event], event: Event, after: Account) {
  require before.reflects(past) and before.after(event) == after
  require every earlier in past { earlier.is_no_later_than(event) }
  claim after.reflects(past + [event])

  service_is_reflected(before, past, event, after)
  lots_are_reflected(before, past, event, after)
  windows_are_reflected(before, past, event, after)
}

proof fn triggers_are_reflected(before: Account, past: [Event], event: Event, after: Account) {
  require before.reflects_triggers(past) and before.after(event) == after
  claim after.reflects_triggers(past + [event])
  claim if before.clause_fired_by(event) is :single(_) {
    facts.has_single_trigger(after.grant, past + [event])
  }

  claim if before.clause_fired_by(event) is :double(_) {
    facts.has_both_triggers(after.grant, past + [event])
  }
}

proof fn service_is_reflected(before: Account, past: [Event], event: Event, after: Account) {
  require before.reflects_triggers(past) and before.reflects_service(past)
  require before.after(event) == after
  claim after.reflects_service(past + [event])

  the_clock_counts_paid_days(before, past, event.day())
  an_event_leaves_earlier_days_alone(before.grant, past, event, event.day())
  prove after.service.reached(after.today) == before.service.reached(after.today)
}

proof fn the_clock_counts_paid_days(account: Account, past: [Event], day: Day) {
  require account.reflects_triggers(past)
    and account.reflects_service(past)
    and account.today <= day
  decreases day - account.today
  claim account.service.reached(day)
    == account.service.start + facts.paid_days(account.grant, past, day)

  if day > account.today { the_clock_counts_paid_days(account, past, day - 1) }
}

proof fn an_event_leaves_earlier_days_alone(grant: Grant, past: [Event], event: Event, day: Int) {
  require day <= event.day()
  claim facts.paid_days(grant, past + [event], day) == facts.paid_days(grant, past, day)
}

proof fn lots_are_reflected(before: Account, past: [Event], event: Event, after: Account) {
  require before.reflects_triggers(past) and before.reflects_lots(past)
  require before.after(event) == after
  require every earlier in past { earlier.is_no_later_than(event) }
  claim after.reflects_lots(past + [event])

  grant = before.grant
  triggers_are_reflected(before, past, event, after)
  triggers_stay_on_record(grant, past, event)
  prove if event is :milestone(_) {
    facts.is_in_service(grant, past, event.day())
      == (before.departure is none
        and before.cancelled is none
        and event.day() <= grant.expires.day_number())
  }

  prove every lot in after.lots {
    facts.is_met(lot.tranche, grant, past + [event])
      == (facts.is_met(lot.tranche, grant, past)
        or (event is :milestone(milestone)
          and lot.tranche.needs(milestone.name)
          and event.day() <= lot.tranche.deadline()
          and facts.is_in_service(grant, past, event.day())))
  } by {
    only_a_milestone_meets_a_condition(lot.tranche, grant, past, event)
  }
}

proof fn windows_are_reflected(before: Account, past: [Event], event: Event, after: Account) {
  require before.reflects_triggers(past) and before.reflects_windows(past)
  require before.after(event) == after
  require every earlier in past { earlier.is_no_later_than(event) }
  claim after.reflects_windows(past + [event])

  window_ends_are_reflected(before, past, event, after)
  the_last_window_is_open(before, past, event, after)
}

proof fn window_ends_are_reflected(before: Account, past: [Event], event: Event, after: Account) {
  require before.reflects_triggers(past) and before.reflects_window_ends(past)
  require before.after(event) == after
  claim after.reflects_window_ends(past + [event])
}

proof fn the_last_window_is_open(before: Account, past: [Event], event: Event, after: Account) {
  require before.reflects_triggers(past) and before.reflects_windows(past)
  require before.after(event) == after
  require every earlier in past { earlier.is_no_later_than(event) }
  claim facts.is_any_window_open(after.grant, past + [event], after.buy_by)

  grant = before.grant
  departures_are_reflected(before, past)
  departures_are_reflected(after, past + [event])
  if before.departure is not none { own_windows_stay_on_record(grant, past, event) }

  // A death only adds time if it came by the end of one of the employee's own windows.
  day = event.day()
  if event is :sale(_) and before.clause_fired_by(event) is :double(_) {
    last = facts.window_end(grant, :dismissed, day)
    prove before.departure is some(departure)
      and facts.fire_together(grant, past + [event], event, :departure(departure))
    prove facts.is_in_second_window(grant, past + [event], last)
    a_window_lasts_to_earlier_days(grant, past + [event], after.died else day, last)
  } else if after.died != before.died and day <= before.buy_by {
    a_window_lasts_to_earlier_days(grant, past + [event], day, before.buy_by)
  }
}

proof fn a_window_lasts_to_earlier_days(grant: Grant, past: [Event], earlier: Day, later: Day) {
  require earlier <= later and facts.is_in_own_window(grant, past, later)
  claim facts.is_in_own_window(grant, past, earlier)
}

proof fn own_windows_stay_on_record(grant: Grant, past: [Event], event: Event) {
  require every earlier in past { earlier.day() <= event.day() }
  require event is not :departure(_) or facts.is_death_after_leaving(past, event)
  claim every day: Day {
    if facts.is_in_own_window(grant, past, day) {
      facts.is_in_own_window(grant, past + [event], day)
    }
  }
}

// An account tells a death after leaving from the departure itself, just as the plan does.
proof fn departures_are_reflected(account: Account, past: [Event]) {
  require account.reflects_triggers(past)

  spec grant = account.grant
  claim every event in past {
    facts.is_death_after_leaving(past, event)
      == (event is :departure(_) and account.died == event.day())
  }

  claim every day: Int {
    facts.is_in_usual_window(grant, past, day)
      == (account.departure is not some(departure)
        or day <= facts.window_end(grant, departure.reason, departure.date.day_number()))
  }

  claim every day: Int {
    facts.is_inherited_into(grant, past, day)
      == (account.died is some(died) and died < day <= facts.window_end(grant, :died, died))
  }

  claim every day: Day {
    facts.is_in_estates_window(grant, past, day)
      == (account.died is some(died)
        and facts.is_in_own_window(grant, past, died)
        and day <= facts.window_end(grant, :died, died))
  }
}

proof fn triggers_stay_on_record(grant: Grant, past: [Event], event: Event) {
  require every earlier in past { earlier.day() <= event.day() }
  claim if facts.has_single_trigger(grant, past) { facts.has_single_trigger(grant, past + [event]) }
  claim if facts.has_both_triggers(grant, past) { facts.has_both_triggers(grant, past + [event]) }
}

proof fn only_a_milestone_meets_a_condition(
  tranche: Tranche,
  grant: Grant,
  past: [Event],
  event: Event,
) {
  require every earlier in past { earlier.day() <= event.day() }
  claim facts.is_met(tranche, grant, past + [event])
    == (facts.is_met(tranche, grant, past)
      or (event is :milestone(milestone)
        and tranche.needs(milestone.name)
        and event.day() <= tranche.deadline()
        and facts.is_in_service(grant, past, event.day())))
}

pub proof fn order_is_not_reflected(account: Account, past: [Event], shuffled: [Event]) {
  require account.reflects(past) and is_permutation(shuffled, past)
  claim account.reflects(shuffled)

  grant = account.grant
  order_changes_no_fact(grant, past, shuffled)
  order_changes_no_paid_day(grant, past, shuffled, account.today)
  departures_are_reflected(account, past)
  departures_are_reflected(account, shuffled)
  prove every day: Day {
    facts.is_in_second_window(grant, shuffled, day) == facts.is_in_second_window(grant, past, day)
  }

  prove every day: Day {
    facts.is_in_own_window(grant, shuffled, day) == facts.is_in_own_window(grant, past, day)
  }

  prove account.reflects_window_ends(shuffled)
  prove account.reflects_windows(shuffled)
}

pub proof fn order_changes_no_fact(grant: Grant, past: [Event], shuffled: [Event]) {
  require is_permutation(shuffled, past)
  claim every day: Int { facts.is_away(shuffled, day) == facts.is_away(past, day) }
  claim every day: Int {
    facts.has_left_by(shuffled, day) == facts.has_left_by(past, day)
  }

  claim every day: Int {
    facts.is_cancelled_by(shuffled, day) == facts.is_cancelled_by(past, day)
  }

  claim every tranche: Tranche {
    facts.is_met(tranche, grant, shuffled) == facts.is_met(tranche, grant, past)
  }

  claim facts.has_single_trigger(grant, shuffled) == facts.has_single_trigger(grant, past)
  claim facts.has_both_triggers(grant, shuffled) == facts.has_both_triggers(grant, past)
}

proof fn order_changes_no_paid_day(grant: Grant, past: [Event], shuffled: [Event], day: Int) {
  require is_permutation(shuffled, past)
  claim facts.paid_days(grant, shuffled, day) == facts.paid_days(grant, past, day)
}

pub proof fn vesting_is_as_scheduled(account: Account, past: [Event], day: Day) {
  require account.reflects(past)
    and account.today <= day
    and account.grant.granted.day_number() <= day
  claim if not facts.is_sped_up(account.grant, past) {
    account.position(day).vested() == facts.scheduled(account.grant, past, day)
  }

  the_clock_counts_paid_days(account, past, day)
}

pub proof fn shares_last_as_long_as_promised(account: Account, past: [Event], day: Day) {
  require account.reflects(past) and account.today <= day

  spec grant = account.grant
  claim every earlier in calendar.first_day..=account.buy_by {
    facts.is_any_window_open(grant, past, earlier)
  }

  claim if facts.is_first_window_open(grant, past, day) { account.position(day).expired == 0 }
  claim if day <= grant.expires.day_number()
      and not facts.has_left_by(past, day)
      and not facts.is_cancelled_by(past, day) {
    account.position(day).forfeited <= facts.missed(grant, past, day)
  }

  departures_are_reflected(account, past)
}

pub proof fn forfeits_come_on_time(account: Account, past: [Event], day: Day) {
  require account.reflects(past) and account.today <= day

  spec grant = account.grant
  claim if day > grant.expires.day_number()
      or facts.is_cancelled_by(past, day)
      or (facts.has_left_by(past, day) and not facts.could_await_a_sale(grant, past, day)) {
    account.position(day).unvested == 0
  }

  claim if not facts.may_be_waived(grant, past) {
    account.position(day).forfeited >= facts.missed(grant, past, day)
  }
}
