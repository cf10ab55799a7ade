// One grant's account. It records what has happened, and works out from that where the shares
// stand on any later day, so the mere passing of time never has to be recorded.
//
// This file has the state, and the ways to read it and add to it. accounts/handlers.stet has what
// each event does, and accounts/rules.stet what it should do.
part accounts/handlers, accounts/rules
part proofs/accounts, proofs/estates, proofs/idle_clauses, proofs/reflection

import time { Date }
import ./calendar { Day, DayAfter }
import ./clauses { Boost, Percent }
import ./events { Acceleration, Cancellation, Departure, Event, Extension, Sale }
import ./facts
import ./lots { Lot }
import ./position { Position }
import ./refusals { Refusal }
import ./service { Service }
import ./terms { Grant, Shares, SomeShares, Tranche }

// A sale after a dismissal can vest more shares, which get a second purchase window. These are the
// shares that had vested before it, and so keep the first. Until such a sale, there are none.
type FirstWindow { unbought: Shares = 0, buy_by: Day = calendar.first_day }

pub type Account {
  pub readonly grant: Grant,
  granted: Day,
  pub readonly today: Day = calendar.first_day,  // This is the day of the latest event.
  service: Service,
  lots: List<Lot>,
  pub readonly exercised: Shares = 0,
  sale: Day? = none,         // This is the latest sale since the grant was made.
  accelerated: Day? = none,  // This is the day of the latest acceleration.
  cancelled: Day? = none,    // This is the day of the first cancellation.
  departure: Departure? = none,
  died: Day? = none,      // This is the day of a death that came after the departure.
  forfeits_on: DayAfter,  // Whatever is unvested on this day is forfeited.
  buy_by: Day,            // Whatever is exercisable after this day expires.
  first_window: FirstWindow = FirstWindow {},
}
  claim @lots.map(lot => lot.tranche) == @grant.tranches
  claim @lots.sum(lot => lot.tranche.shares) == @grant.shares
  claim if @sale is none and @accelerated is none {
    every lot in @lots { lot.is_on_schedule() }
  }

  // Nobody exercises more than has vested.
  claim @exercised + @first_window.unbought <= @vested_by(@today)

  // Vesting has stopped by the time that shares are forfeited or expire.
  claim max(@granted, @service.ends) <= min(@forfeits_on, @buy_by)

  // The grant's own dates apply until a departure or a cancellation, and nothing outlasts them.
  claim @granted == @grant.granted.day_number()
  claim max(@buy_by, @forfeits_on - 1) <= @grant.expires.day_number()
  claim if @departure is some(departure) {
    max(@granted, @service.ends) <= departure.date.day_number() <= @today
  } else if @cancelled is none {
    @service.ends == @buy_by == @forfeits_on - 1 == @grant.expires.day_number()
  }

  claim if @died is some(died) {
    @departure is some(departure) and departure.date.day_number() < died <= @today
  }

  // A cancellation leaves nothing unvested.
  claim if @cancelled is some(cancelled) { @forfeits_on <= cancelled <= @today }

  // Unvested shares outlast a departure only while a sale could still fire the double trigger.
  claim if @is_held() { @dismissal_pairs_with(sale: @forfeits_on - 1) }
  claim if @departure is not none and @cancelled is none {
    if @last_day_for_a_sale() is some(last) { @forfeits_on == last + 1 } else { not @is_held() }
  }

  claim if @today < @forfeits_on { @first_window.unbought == 0 }
  claim if @sale is some(sale) { @granted <= sale <= @today }

pub fn Account.open(take grant: Grant) -> Account fails Refusal {
  claim succeeds == ((old grant).tranches.sum(tranche => tranche.shares) == (old grant).shares)
  claim if succeeds {
    result.grant == old grant and result.today == calendar.first_day
  }

  if grant.tranches.sum(tranche => i128(tranche.shares)) != grant.shares {
    fail :tranches_dont_add_up
  }

  granted = grant.granted.day_number()
  expires = grant.expires.day_number()
  Account {
    granted,
    service: Service.new(grant.service_start().day_number(), expires),
    lots: grant.tranches.map(tranche => Lot.new(tranche)),
    forfeits_on: expires + 1,
    buy_by: expires,
    grant,
  }
}

// This is `open` in a form that claims can use. It returns none if the grant is refused.
pub fn Account.opened(grant: Grant) -> Account? {
  Account.open(grant) catch _ { return none }
}

// The employee has left, but their unvested shares are kept in case the company is sold.
fn Account.is_held(self) -> Bool { @departure is not none and @today < @forfeits_on }

// Service before the grant date counts, but what it earned only vests once the grant is made.
spec fn Account.vested_by(self, day: Day) -> Int {
  if day < @granted { 0 } else { @lots.sum(lot => lot.vested(@service.months(day))) }
}

spec fn Account.missed_by(self, day: Day) -> Int { @lots.sum(lot => lot.missed(day)) }

// Adds up the lots' vested shares, and those that have missed their milestones.
fn Account.totals(self, day: Day) -> (Shares, Shares) {
  claim never panics
  claim result.0 == @vested_by(day) and result.1 == @missed_by(day)
  claim result.0 + result.1 <= @grant.shares

  served = @service.months(day)
  var vested = 0, missed = 0
  for at, lot in @lots {
    invariant vested + missed <= @grant.shares - @lots[at..].sum(each => each.tranche.shares)

    vested += lot.vested(served)
    missed += lot.missed(day)
  }

  (if day < @granted { 0 } else { vested }, missed)
}

// Returns where the shares stand at the end of `day`, if nothing else happens until then.
pub fn Account.position(self, day: Day) -> Position {
  require day >= @today
  claim never panics
  claim result.granted == @grant.shares and result.exercised == @exercised
  claim if day > @buy_by { result.exercisable == 0 }

  // The counts are the tranches' own, whether or not a clause has fired.
  claim result.vested() == @vested_by(day)
  claim if day < @forfeits_on { result.forfeited == @missed_by(day) } else { result.unvested == 0 }

  proof vesting_never_goes_back(self, @today, day)
  (vested, missed) = @totals(day)
  expired = if day > @buy_by {
    vested - @exercised
  } else if day > @first_window.buy_by {
    @first_window.unbought
  } else {
    0
  }

  Position.of(
    @grant.shares,
    vested,
    @exercised,
    expired,
    forfeited: if day >= @forfeits_on { @grant.shares - vested } else { missed },
  )
}

// Returns the first day after `day` on which the position differs, if nothing else happens. Shares
// only move one way, so a position that has changed never comes back, and a binary search will do.
pub fn Account.next_change(self, day: Day) -> Day? {
  require day >= @today
  claim if result is some(next) { next > day and @position(next) != @position(day) }
  claim every quiet in day..(result else calendar.last_day + 1) {
    @position(quiet) == @position(day)
  }

  now = @position(day)
  if @position(calendar.last_day) == now {
    proof quiet_between(self, day, calendar.last_day)
    return none
  }

  var same: Int = day, changed: Int = calendar.last_day
  while changed - same > 1 {
    // The first change is after `same`, and no later than `changed`.
    invariant @position(same) == now and @position(changed) != now

    middle = same + (changed - same) / 2
    if @position(middle) == now { same = middle } else { changed = middle }
  }

  proof quiet_between(self, day, same)
  changed
}

// Records an event of this grant. Events have to be applied in the order of their dates.
pub fn Account.apply(edit self, event: Event) fails Refusal {
  require event.day() >= @today
  claim @today == event.day() and @grant == old @grant

  // No event takes a share back, and one that's refused moves none.
  claim @position(@today).can_follow((old self).position(@today))
  claim if fails { identical(self, Account { ..old self, today: @today }) }

  // A purchase goes through if, and only if, that many shares are exercisable on its day.
  claim if event is :exercise(exercise) {
    succeeds == (exercise.shares <= (old self).position(@today).exercisable)
  }

  claim @exercised == old @exercised + if succeeds { event.shares_bought() } else { 0 }

  // Nothing else is refused without its reason.
  claim match event {
    :leave(_) => fails == (old @service).is_on_leave(@today)
    :acceleration(_) => succeeds
      == (@grant.is_in_term(@today)
        and old @departure is none
        and old @cancelled is none
        and old @accelerated != @today)
    :departure(departure) => succeeds == (old self).accepts(departure)
    :extension(extension) => succeeds
      == (old @departure is not none and @today <= min(old @buy_by, extension.through.day_number()))
    :cancellation(_) => succeeds == @grant.is_in_term(@today)
    :milestone(_) | :sale(_) => succeeds
    :exercise(_) => true
  }

  // A clause fires exactly when its triggers have happened, and then vests just what it says.
  // So does an acceleration. Nothing else changes the tranches, except that a milestone ends the
  // wait of those that need it.
  claim if succeeds { @lots == (old self).lots_after(event) }

  // The double trigger never fires without both a sale and a dismissal within its window.
  claim if succeeds and (old self).clause_fired_by(event) is :double(_) {
    @sale is some(sale) and @dismissal_pairs_with(sale)
  }

  // Those triggers are the events that were recorded, and no others.
  claim @sale == if event is :sale(_) and @today >= @granted { @today } else { old @sale }
  claim if event is :departure(departure) and succeeds and old @departure is none {
    @departure == departure
  } else {
    @departure == old @departure
  }

  claim @died
    == if event is :departure(_) and succeeds and old @departure is not none {
      @today
    } else {
      old @died
    }

  claim @accelerated
    == if event is :acceleration(_) and succeeds { @today } else { old @accelerated }

  claim @cancelled
    == if event is :cancellation(_) and succeeds {
      some(old @cancelled else @today)
    } else {
      old @cancelled
    }

  // Only a leave pauses the service clock, and only a departure or a cancellation stops it.
  claim if succeeds { @service == (old self).service_after(event) }

  // A purchase window opens at a departure, and once more if a later sale fires the double trigger.
  // Only the board or a death can move its end.
  claim if succeeds { @buy_by == (old self).buy_by_after(event) }

  // Shares that were held for such a sale, and that it doesn't vest, are forfeited that day.
  claim if event is :sale(_) {
    @forfeits_on
      == if (old self).clause_fired_by(event) is :double(_) { @today } else { old @forfeits_on }
  }

  // The shares that had vested before such a sale keep their old window, and are bought first.
  // An extension or a death only lengthens that window while it's open.
  claim if event is :sale(_) and (old self).clause_fired_by(event) is :double(_) {
    @first_window.buy_by == old @buy_by
      and @first_window.unbought == (old self).vested_by(@today) - @exercised
  } else if event is :extension(extension) and succeeds and @today <= old @first_window.buy_by {
    @first_window
      == FirstWindow { ..old @first_window, buy_by: @extended(old @first_window.buy_by, extension) }
  } else if @died != old @died {
    @first_window
      == FirstWindow { ..old @first_window, buy_by: @inherited(old @first_window.buy_by, @today) }
  } else {
    bought = if @today <= @first_window.buy_by { @exercised - old @exercised } else { 0 }
    @first_window.buy_by == old @first_window.buy_by
      and @first_window.unbought == max(0, old @first_window.unbought - bought)
  }

  proof vesting_never_goes_back(self, @today, event.day())
  @today = event.day()
  match event {
    :leave(leave) => @take_leave(leave.through?.day_number() else calendar.last_day)
    :milestone(milestone) => @reach(milestone.name)
    :sale(sale) => @sell(sale)
    :acceleration(acceleration) => @accelerate(acceleration)
    :departure(departure) => if @departure is none {
      @end_service(departure)
    } else {
      @die_after_leaving(departure)
    }
    :extension(extension) => @extend(extension)
    :cancellation(cancellation) => @cancel(cancellation)
    :exercise(exercise) => @exercise(exercise.shares)
  }
}

// Returns the account as it would be after one more event, or none if that can't come next.
pub fn Account.after(self, event: Event) -> Account? {
  if event.day() < @today { return none }
  var next = copy self
  next.apply(event) catch _ { return none }
  next
}
