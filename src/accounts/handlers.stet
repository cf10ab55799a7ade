// What each kind of event does to an account. `Account.apply` has already made its date `today`.
// The handlers are in the order of a day's events, and the helpers that they share come last.
part of accounts

// Only the schedule waits for the employee. Every deadline keeps its date.
fn Account.take_leave(edit self, through: Day) fails Refusal {
  require through >= @today
  claim @position(@today) == (old self).position(@today)

  if @service.is_on_leave(@today) { fail :already_on_leave }
  @service.pause(@today, through)
}

fn Account.reach(edit self, milestone: Str) {
  claim @position(@today).can_follow((old self).position(@today))
  claim identical(self, Account { ..old self, lots: @lots })
  claim @lots
    == if @is_in_service() {
      (old @lots).map(lot => lot.reached(milestone, @today))
    } else {
      old @lots
    }

  if not @is_in_service() { return }
  for edit lot in @lots { lot.reach(milestone, @today) }
}

fn Account.sell(edit self, sale: Sale) {
  require sale.date.day_number() == @today
  claim @lots == (old self).lots_after(:sale(sale))
  claim @buy_by == (old self).buy_by_after(:sale(sale))
  claim if (old self).clause_fired_by(:sale(sale)) is :double(_) {
    @sale == @today and @dismissal_pairs_with(sale: @today)
  }

  claim @position(@today).can_follow((old self).position(@today))

  if @today < @granted { return }
  if @grant.double_trigger is some(clause) and @is_held() {
    @open_second_window()
    @speed_up(clause.boost())
  } else {
    is_first = @sale is none
    @sale = @today
    if @grant.single_trigger is some(clause) and is_first and @is_in_service() {
      @speed_up(clause.boost())
    }
  }
}

// Records the sale that a dismissed employee's shares were held for. The dismissal's purchase
// window may be over, so the shares that vest now get their own. That lasts at least as long as the
// first, which may have been extended, and as the estate's.
fn Account.open_second_window(edit self) {
  require @is_held()

  @first_window = FirstWindow { unbought: @totals(@today).0 - @exercised, buy_by: @buy_by }
  @buy_by = max(@buy_by, @grant.last_day_to_buy(:dismissed, @today))
  if @died is some(died) { @buy_by = max(@buy_by, @grant.last_day_to_buy(:died, died)) }
  @forfeits_on = @today
  @sale = @today
}

fn Account.accelerate(edit self, acceleration: Acceleration) fails Refusal {
  claim @position(@today).can_follow((old self).position(@today))

  if @departure is some(departure) { fail :accelerated_after_leaving(departure.date) }
  @check_decision_date()
  if @cancelled is some(day) {
    fail :accelerated_after_cancelling(Date.from_day_number(day))
  }

  // Two in one day would vest more or less according to which of them was listed first.
  if @accelerated == @today { fail :already_accelerated }
  @accelerated = @today
  @speed_up(acceleration.boost())
}

fn Account.end_service(edit self, departure: Departure) fails Refusal {
  require departure.date.day_number() == @today and @departure is none
  claim succeeds == (old self).accepts(departure)
  claim @position(@today).can_follow((old self).position(@today))
  claim if succeeds { @buy_by == (old self).buy_by_after(:departure(departure)) }
  claim if succeeds { @lots == (old self).lots_after(:departure(departure)) }

  if @today < @granted { fail :left_before_grant }

  var forfeits_on: DayAfter = @today
  if @grant.double_trigger is some(clause) and departure.reason is :dismissed and @is_in_service() {
    if @sale is some(sale) and @today <= clause.after_sale.end(sale) {
      @speed_up(clause.boost())
    } else if clause.before_sale is some(window) {
      forfeits_on = window.end(@today) + 1
    }
  }

  @service.stop(@today)
  @departure = departure
  @forfeits_on = min(@forfeits_on, forfeits_on)
  @buy_by = min(@buy_by, @grant.last_day_to_buy(departure.reason, @today))
}

// The only departure that can follow another is a death, which gives the estate more time to buy.
// Service had already ended, and the reason for leaving stays what it was.
fn Account.die_after_leaving(edit self, departure: Departure) fails Refusal {
  require departure.date.day_number() == @today and @departure is not none
  claim succeeds == (old self).accepts(departure)
  claim @position(@today).can_follow((old self).position(@today))
  claim if succeeds { @buy_by == (old self).buy_by_after(:departure(departure)) }
  claim if succeeds { @lots == (old self).lots_after(:departure(departure)) }

  left = @departure else never
  has_died = left.reason is :died or @died is not none
  if departure.reason is not :died or departure.date == left.date or has_died { fail :already_left }

  @died = @today
  @lengthen_open_windows(@grant.last_day_to_buy(:died, @today))
}

fn Account.extend(edit self, extension: Extension) fails Refusal {
  claim @position(@today) == (old self).position(@today)

  if @today > @buy_by { fail :window_closed(Date.from_day_number(@buy_by)) }
  @check_decision_date()
  if @departure is none { fail :extended_before_leaving }
  if extension.through < extension.date { fail :extension_ends_before_its_date }

  @lengthen_open_windows(min(extension.through, @grant.expires).day_number())
}

fn Account.cancel(edit self, cancellation: Cancellation) fails Refusal {
  claim @position(@today).can_follow((old self).position(@today))

  @check_decision_date()
  @service.stop(@today)
  @forfeits_on = min(@forfeits_on, @today)
  if @cancelled is none { @cancelled = @today }
  if cancellation.includes_vested { @buy_by = min(@buy_by, @today) }
}

fn Account.exercise(edit self, shares: SomeShares) fails Refusal {
  claim succeeds == (shares <= (old self).position(@today).exercisable)
  claim @exercised == old @exercised + if succeeds { shares } else { 0 }
  claim if succeeds {
    @granted <= @today <= @buy_by and @exercised <= @vested_by(@today)
  }

  if @today > @buy_by { fail :window_closed(Date.from_day_number(@buy_by)) }
  exercisable = @position(@today).exercisable
  if shares > exercisable { fail :not_exercisable(exercisable) }
  @exercised += shares

  // The shares that would expire first are bought first.
  if @today <= @first_window.buy_by {
    @first_window.unbought -= min(shares, @first_window.unbought)
  }
}

// Someone on leave is still in service, but no service counts for a grant that has been cancelled.
fn Account.is_in_service(self) -> Bool {
  @departure is none and @cancelled is none and @today <= @service.ends
}

// The board can only decide about a grant between its date and its expiry.
fn Account.check_decision_date(self) fails Refusal {
  if @today < @granted { fail :decided_before_grant(@grant.granted) }
  if @today > @grant.expires.day_number() { fail :decided_after_expiry(@grant.expires) }
}

fn Account.speed_up(edit self, boost: Boost) {
  require @sale is not none or @accelerated is not none
  claim identical(self, Account { ..old self, lots: @lots })
  claim @lots == lots.sped_up(old @lots, boost, @service.months(@today), @today)
  claim @vested_by(@today) >= (old self).vested_by(@today)
  claim @missed_by(@today) == (old self).missed_by(@today)

  served = @service.months(@today)
  @lots = lots.sped_up(@lots, boost, served, @today)
}

// Shares whose window has closed stay expired.
fn Account.lengthen_open_windows(edit self, through: Day) {
  require @departure is not none and through <= @grant.expires.day_number()

  if @today <= @buy_by { @buy_by = max(@buy_by, through) }
  if @today <= @first_window.buy_by { @first_window.buy_by = max(@first_window.buy_by, through) }
}
