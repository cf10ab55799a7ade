// What a grant's events amount to, in the words of the plan. Only claims use these. None of them
// knows about accounts, or depends on the order in which the events are listed.
import ./calendar { Day }
import ./events { Event }
import ./routing { concerns }
import ./terms { Grant, Reason, Tranche }

// Returns the events that have concerned a grant by the end of `day`.
pub spec fn past_of(grant: Grant, events: [Event], day: Day) -> [Event] {
  events.filter(event => concerns(event, grant, events)).filter(event => event.day() <= day)
}

pub spec fn shares_bought(past: [Event]) -> Int { past.sum(event => event.shares_bought()) }

pub spec fn deaths(past: [Event]) -> Int {
  past.count(event => event is :departure(departure) and departure.reason is :died)
}

pub spec fn is_away(past: [Event], day: Int) -> Bool {
  past.any(event => event is :leave(leave) and event.day() <= day <= leave.last_day())
}

pub spec fn has_left_by(past: [Event], day: Int) -> Bool {
  past.any(event => event is :departure(_) and event.day() <= day)
}

pub spec fn is_cancelled_by(past: [Event], day: Int) -> Bool {
  past.any(event => event is :cancellation(_) and event.day() <= day)
}

// Says whether a cancellation has included the vested shares.
pub spec fn is_closed_by(past: [Event], day: Int) -> Bool {
  past.any(
    event => event is :cancellation(decision) and decision.includes_vested and event.day() <= day
  )
}

// The day of a departure or a cancellation is the last one of service that counts for a grant.
pub spec fn is_in_service(grant: Grant, past: [Event], day: Day) -> Bool {
  day <= grant.expires.day_number()
    and not has_left_by(past, day - 1)
    and not is_cancelled_by(past, day - 1)
}

pub spec fn start_of(grant: Grant) -> Day { (grant.vesting_start else grant.granted).day_number() }

// Counts the days before `day` that have brought the employee a day further along the schedule.
pub spec fn paid_days(grant: Grant, past: [Event], day: Int) -> Int {
  decreases day - start_of(grant)
  claim 0 <= result <= max(0, day - start_of(grant))

  if day <= start_of(grant) { return 0 }
  is_paid = day <= grant.expires.day_number()
    and not is_away(past, day - 1)
    and not has_left_by(past, day - 1)
    and not is_cancelled_by(past, day - 1)
  paid_days(grant, past, day - 1) + if is_paid { 1 } else { 0 }
}

// A tranche with no condition has nothing to wait for.
pub spec fn is_met(tranche: Tranche, grant: Grant, past: [Event]) -> Bool {
  condition = tranche.condition else return true
  past.any(
    event => event is :milestone(milestone)
      and milestone.name == condition.milestone
      and (condition.deadline is not some(deadline) or event.day() <= deadline.day_number())
      and is_in_service(grant, past, event.day())
  )
}

// Returns what paid service and milestones alone have vested by the end of `day`. That's nothing
// unless the employee was still in service at the vesting start, on leave or not.
pub spec fn scheduled(grant: Grant, past: [Event], day: Day) -> Int {
  if day < start_of(grant) or not is_in_service(grant, past, start_of(grant)) { return 0 }
  served = calendar.whole_months(start_of(grant), start_of(grant) + paid_days(grant, past, day))
  grant.tranches.sum(tranche => if is_met(tranche, grant, past) {
    tranche.scheduled(served)
  } else {
    0
  })
}

spec fn is_sale_of(grant: Grant, event: Event) -> Bool {
  event is :sale(_) and event.day() >= grant.granted.day_number()
}

pub spec fn has_single_trigger(grant: Grant, past: [Event]) -> Bool {
  grant.single_trigger is not none
    and past.any(event => is_sale_of(grant, event) and is_in_service(grant, past, event.day()))
}

// Says whether there's both a sale and a dismissal without cause within the double trigger's
// window, and no cancellation before the second of them.
pub spec fn has_both_triggers(grant: Grant, past: [Event]) -> Bool {
  any sale in past {
    any dismissal in past { fire_together(grant, past, sale, dismissal) }
  }
}

pub spec fn fire_together(grant: Grant, past: [Event], sale: Event, dismissal: Event) -> Bool {
  are_both_triggers(grant, sale, dismissal)
    and not is_cancelled_by(past, max(sale.day(), dismissal.day()) - 1)
}

pub spec fn are_both_triggers(grant: Grant, sale: Event, dismissal: Event) -> Bool {
  clause = grant.double_trigger else return false
  sold = sale.day()
  left = dismissal.day()
  is_sale_of(grant, sale)
    and dismissal is :departure(departure)
    and departure.reason is :dismissed
    and (sold <= left <= clause.after_sale.end(sold)
      or (clause.before_sale is some(window) and left <= sold <= window.end(left)))
}

// Says whether a clause's triggers or an acceleration are on record.
pub spec fn is_sped_up(grant: Grant, past: [Event]) -> Bool {
  has_single_trigger(grant, past)
    or has_both_triggers(grant, past)
    or past.any(event => event is :acceleration(_))
}

// Says whether a clause's triggers, or an acceleration that waives conditions, are on record.
pub spec fn may_be_waived(grant: Grant, past: [Event]) -> Bool {
  has_single_trigger(grant, past)
    or has_both_triggers(grant, past)
    or past.any(event => event is :acceleration(decision) and decision.waives_conditions)
}

pub spec fn window_end(grant: Grant, reason: Reason, from: Day) -> Day {
  window = match reason {
    :resigned => grant.windows.resigned
    :dismissed => grant.windows.dismissed
    :dismissed_for_cause => grant.windows.dismissed_for_cause
    :disabled => grant.windows.disabled
    :died => grant.windows.died
  }

  min(window.end(from), grant.expires.day_number())
}

pub spec fn is_death_after_leaving(past: [Event], event: Event) -> Bool {
  event is :departure(departure)
    and departure.reason is :died
    and has_left_by(past, event.day() - 1)
}

// Says whether the employee hasn't left, or the grant's own window for their reason for leaving
// lasts to `day`.
pub spec fn is_in_usual_window(grant: Grant, past: [Event], day: Int) -> Bool {
  every event in past {
    if event is :departure(departure) and not is_death_after_leaving(past, event) {
      day <= window_end(grant, departure.reason, event.day())
    }
  }
}

// Says whether an extension keeps a window open on `day`, if that was open the day before.
pub spec fn is_extended_into(past: [Event], day: Int) -> Bool {
  past.any(
    event => event is :extension(decision) and event.day() < day <= decision.through.day_number()
  )
}

// Says whether a death after leaving keeps a window open on `day`, if that was open the day before.
pub spec fn is_inherited_into(grant: Grant, past: [Event], day: Int) -> Bool {
  past.any(
    event => is_death_after_leaving(past, event)
      and event.day() < day <= window_end(grant, :died, event.day())
  )
}

// No window outlasts the grant, or a cancellation that includes vested shares.
pub spec fn is_past_all_windows(grant: Grant, past: [Event], day: Int) -> Bool {
  day > grant.expires.day_number() or is_closed_by(past, day - 1)
}

// Says whether the first window is still open on `day`. Once the usual window is over, that takes
// extensions or an estate's window, with no gap in them.
pub spec fn is_first_window_open(grant: Grant, past: [Event], day: Day) -> Bool {
  not is_past_all_windows(grant, past, day) and every each in calendar.first_day..=day {
    is_in_usual_window(grant, past, each)
      or is_extended_into(past, each)
      or is_inherited_into(grant, past, each)
  }
}

// A sale that completes a double trigger opens the dismissal's window again.
pub spec fn is_in_second_window(grant: Grant, past: [Event], day: Day) -> Bool {
  any sale in past {
    any dismissal in past {
      fire_together(grant, past, sale, dismissal)
        and day <= window_end(grant, :dismissed, sale.day())
    }
  }
}

// Says whether one of the employee's own windows lasts to `day`.
pub spec fn is_in_own_window(grant: Grant, past: [Event], day: Day) -> Bool {
  is_in_usual_window(grant, past, day)
    or is_in_second_window(grant, past, day)
    or past.any(event => event is :extension(decision) and day <= decision.through.day_number())
}

// An estate has no window if all of the employee's own were over before the death.
pub spec fn is_in_estates_window(grant: Grant, past: [Event], day: Day) -> Bool {
  past.any(
    event => is_death_after_leaving(past, event)
      and is_in_own_window(grant, past, event.day())
      and day <= window_end(grant, :died, event.day())
  )
}

pub spec fn is_any_window_open(grant: Grant, past: [Event], day: Day) -> Bool {
  not is_past_all_windows(grant, past, day)
    and (is_in_own_window(grant, past, day) or is_in_estates_window(grant, past, day))
}

// Returns the shares of the tranches whose deadlines had passed by `day` with no milestone.
pub spec fn missed(grant: Grant, past: [Event], day: Day) -> Int {
  grant.tranches.sum(tranche => {
    is_late = tranche.condition?.deadline is some(deadline) and day > deadline.day_number()
    if is_late and not is_met(tranche, grant, past) { tranche.shares } else { 0 }
  })
}

// Says whether the employee was dismissed so recently that a sale on `day` would still count.
pub spec fn could_await_a_sale(grant: Grant, past: [Event], day: Day) -> Bool {
  window = grant.double_trigger?.before_sale else return false
  past.any(
    event => event is :departure(departure)
      and departure.reason is :dismissed
      and day <= window.end(event.day())
  )
}
