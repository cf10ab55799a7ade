// What each kind of event does to an account. `Account.apply` has already made its date `today`.
part of accounts

// Only the schedule waits for the employee. Every deadline keeps its date.
fn Account.take_leave(edit self, through: Day) fails Refusal {
  require through >= @today
  claim @position(@today) == (old self).position(@today)

  if @service.is_on_leave(@today) { fail :already_on_leave }
  @service.pause(@today, through)
}

// Someone on leave is still in service, but no service counts for a grant that has been cancelled.
fn Account.is_in_service(self) -> Bool {
  @departure is none and @cancelled is none and @today <= @service.ends
}

fn Account.reach(edit self, milestone: Str) {
  claim @position(@today).can_follow((old self).position(@today))
  claim identical(self, Account { ..old self, lots: @lots })
  claim @lots
    == if @is_in_service() {
      (old @lots).map(lot => lot.reached(milestone, @today))
    } else {
      old @lots
    }

  if not @is_in_service() { return }
  for edit lot in @lots { lot.reach(milestone, @today) }
}

fn Account.sell(edit self, sale: Sale) {
  require sale.date.day_number() == @today
  claim @lots == (old self).lots_after(:sale(sale))
  claim @position(@today).can_follow((old self).position(@today))

  if @today < @granted { return }
  if @grant.double_trigger is some(clause) and @departure is some(departure) and @is_held() {
    // The dismissal's purchase window may be over, so the shares that vest now get their own.
    // That lasts at least as long as the old one, which may have been extended, and as the
    // estate's.
    @earlier = Batch { unbought: @totals(@today).0 - @exercised, buy_by: @buy_by }
    @buy_by = max(@buy_by, @grant.last_day_to_buy(departure.reason, @today))
    if @died is some(died) { @buy_by = max(@buy_by, @grant.last_day_to_buy(:died, died)) }
    @forfeits_on = @today
    @sale = @today
    @speed_up(clause.vests, clause.waives_conditions)
    return
  }

  is_first = @sale is none
  @sale = @today
  if @grant.single_trigger is some(clause) and is_first and @is_in_service() {
    @speed_up(clause.vests, clause.waives_conditions)
  }
}

// The board can only decide about a grant between its date and its expiry.
fn Account.check_decision_date(self) fails Refusal {
  if @today < @granted { fail :decided_before_grant(@grant.granted) }
  if @today > @grant.expires.day_number() { fail :decided_after_expiry(@grant.expires) }
}

fn Account.accelerate(edit self, acceleration: Acceleration) fails Refusal {
  claim @position(@today).can_follow((old self).position(@today))

  if @departure is some(departure) { fail :accelerated_after_leaving(departure.date) }
  @check_decision_date()
  if @cancelled is some(day) {
    fail :accelerated_after_cancelling(Date.from_day_number(day))
  }

  // Two in one day would vest more or less according to which of them was listed first.
  if @accelerated == @today { fail :already_accelerated }
  @accelerated = @today
  @speed_up(acceleration.vests, acceleration.waives_conditions)
}

fn Account.speed_up(edit self, by: SpeedUp, waives_conditions: Bool) {
  require @sale is not none or @accelerated is not none
  claim identical(self, Account { ..old self, lots: @lots })
  claim @lots == lots.sped_up(old @lots, by, waives_conditions, @service.months(@today), @today)
  claim @vested_by(@today) >= (old self).vested_by(@today)
  claim @missed_by(@today) == (old self).missed_by(@today)

  served = @service.months(@today)
  @lots = lots.sped_up(@lots, by, waives_conditions, served, @today)
}

fn Account.depart(edit self, departure: Departure) fails Refusal {
  require departure.date.day_number() == @today
  claim succeeds == (old self).accepts(departure)
  claim @position(@today).can_follow((old self).position(@today))
  claim if succeeds { @buy_by == (old self).buy_by_after(:departure(departure)) }
  claim if succeeds { @lots == (old self).lots_after(:departure(departure)) }

  if @departure is some(first) {
    has_died = first.reason is :died or @died is not none
    if departure.reason is not :died or departure.date == first.date or has_died {
      fail :already_left
    }

    // The estate gets more time to buy. The reason for leaving stays what it was.
    @died = @today
    @lengthen_open_windows(@grant.last_day_to_buy(:died, @today))
    return
  }

  if @today < @granted { fail :left_before_grant }

  var forfeits_on: DayAfter = @today
  if @grant.double_trigger is some(clause) and departure.reason is :dismissed and @is_in_service() {
    if @sale is some(sale) and @today <= clause.after_sale.end(sale) {
      @speed_up(clause.vests, clause.waives_conditions)
    } else if clause.before_sale is some(window) {
      forfeits_on = window.end(@today) + 1
    }
  }

  @service.stop(@today)
  @departure = departure
  @forfeits_on = min(@forfeits_on, forfeits_on)
  @buy_by = min(@buy_by, @grant.last_day_to_buy(departure.reason, @today))
}

fn Account.extend(edit self, extension: Extension) fails Refusal {
  claim @position(@today) == (old self).position(@today)

  if @today > @buy_by { fail :window_closed(Date.from_day_number(@buy_by)) }
  @check_decision_date()
  if @departure is none { fail :extended_before_leaving }
  if extension.through < extension.date { fail :extension_ends_before_its_date }

  @lengthen_open_windows(min(extension.through, @grant.expires).day_number())
}

// Shares whose window has closed stay expired.
fn Account.lengthen_open_windows(edit self, through: Day) {
  require @departure is not none and through <= @grant.expires.day_number()

  if @today <= @buy_by { @buy_by = max(@buy_by, through) }
  if @today <= @earlier.buy_by { @earlier.buy_by = max(@earlier.buy_by, through) }
}

fn Account.cancel(edit self, cancellation: Cancellation) fails Refusal {
  claim @position(@today).can_follow((old self).position(@today))

  @check_decision_date()
  @service.stop(@today)
  @forfeits_on = min(@forfeits_on, @today)
  if @cancelled is none { @cancelled = @today }
  if cancellation.includes_vested { @buy_by = min(@buy_by, @today) }
}

fn Account.exercise(edit self, shares: SomeShares) fails Refusal {
  claim succeeds == (shares <= (old self).position(@today).exercisable)
  claim @exercised == old @exercised + if succeeds { shares } else { 0 }
  claim if succeeds {
    @granted <= @today <= @buy_by and @exercised <= @vested_by(@today)
  }

  if @today > @buy_by { fail :window_closed(Date.from_day_number(@buy_by)) }
  exercisable = @position(@today).exercisable
  if shares > exercisable { fail :not_exercisable(exercisable) }
  @exercised += shares

  // The shares that would expire first are bought first.
  if @today <= @earlier.buy_by { @earlier.unbought -= min(shares, @earlier.unbought) }
}
