// One grant's account. It records what has happened, and works out from that where the shares
// stand on any later day, so the mere passing of time never has to be recorded.
part proofs/accounts

import time { Date }
import ./calendar { Day, DayAfter }
import ./clauses { DoubleTrigger, Percent, SingleTrigger, SpeedUp }
import ./events { Acceleration, Cancellation, Departure, Event, Extension, Sale }
import ./facts
import ./lots { Lot }
import ./position { Position }
import ./refusals { Refusal }
import ./service { Service }
import ./terms { Grant, Shares, SomeShares, Tranche }

// Shares that had vested before a sale gave a dismissed employee more. They keep their old window.
type Batch { unbought: Shares = 0, buy_by: Day = calendar.first_day }

pub type Account {
  pub readonly grant: Grant,
  granted: Day,
  pub readonly today: Day = calendar.first_day,  // This is the day of the latest event.
  service: Service,
  lots: List<Lot>,
  pub readonly exercised: Shares = 0,
  sale: Day? = none,         // This is the latest sale since the grant was made.
  accelerated: Day? = none,  // This is the day of the latest acceleration.
  cancelled: Day? = none,    // This is the day of the first cancellation.
  departure: Departure? = none,
  died: Day? = none,      // This is the day of a death that came after the departure.
  forfeits_on: DayAfter,  // Whatever is unvested on this day is forfeited.
  buy_by: Day,            // Whatever is exercisable after this day expires.
  earlier: Batch = Batch {},
}
  claim @lots.map(lot => lot.tranche) == @grant.tranches
  claim @lots.sum(lot => lot.tranche.shares) == @grant.shares
  claim if @sale is none and @accelerated is none {
    every lot in @lots { lot.is_on_schedule() }
  }

  // Nobody exercises more than has vested.
  claim @exercised + @earlier.unbought <= @vested_by(@today)

  // Vesting has stopped by the time that shares are forfeited or expire.
  claim max(@granted, @service.ends) <= min(@forfeits_on, @buy_by)

  // The grant's own dates apply until a departure or a cancellation, and nothing outlasts them.
  claim @granted == @grant.granted.day_number()
  claim max(@buy_by, @forfeits_on - 1) <= @grant.expires.day_number()
  claim if @departure is some(departure) {
    max(@granted, @service.ends) <= departure.date.day_number() <= @today
  } else if @cancelled is none {
    @service.ends == @buy_by == @forfeits_on - 1 == @grant.expires.day_number()
  }

  claim if @died is some(died) {
    @departure is some(departure) and departure.date.day_number() < died <= @today
  }

  // A cancellation leaves nothing unvested.
  claim if @cancelled is some(cancelled) { @forfeits_on <= cancelled <= @today }

  // Unvested shares outlast a departure only while a sale could still fire the double trigger.
  claim if @is_held() { @has_both_triggers(sale: @forfeits_on - 1) }
  claim if @departure is not none and @cancelled is none {
    if @last_day_for_a_sale() is some(last) { @forfeits_on == last + 1 } else { not @is_held() }
  }

  claim if @today < @forfeits_on { @earlier.unbought == 0 }
  claim if @sale is some(sale) { @granted <= sale <= @today }

pub fn Account.open(take grant: Grant) -> Account fails Refusal {
  claim succeeds == ((old grant).tranches.sum(tranche => tranche.shares) == (old grant).shares)
  claim if succeeds {
    result.grant == old grant and result.today == calendar.first_day
  }

  if grant.tranches.sum(tranche => i128(tranche.shares)) != grant.shares {
    fail :tranches_dont_add_up
  }

  granted = grant.granted.day_number()
  expires = grant.expires.day_number()
  Account {
    granted,
    service: Service.new(grant.service_start().day_number(), expires),
    lots: grant.tranches.map(tranche => Lot.new(tranche)),
    forfeits_on: expires + 1,
    buy_by: expires,
    grant,
  }
}

// This is `open` in a form that claims can use. It returns none if the grant is refused.
pub fn Account.opened(grant: Grant) -> Account? {
  Account.open(grant) catch _ { return none }
}

// Service before the grant date counts, but what it earned only vests once the grant is made.
spec fn Account.vested_by(self, day: Day) -> Int {
  if day < @granted { 0 } else { @lots.sum(lot => lot.vested(@service.months(day))) }
}

spec fn Account.missed_by(self, day: Day) -> Int { @lots.sum(lot => lot.missed(day)) }

// Adds up the lots' vested shares, and those that have missed their milestones.
fn Account.totals(self, day: Day) -> (Shares, Shares) {
  claim never panics
  claim result.0 == @vested_by(day) and result.1 == @missed_by(day)
  claim result.0 + result.1 <= @grant.shares

  served = @service.months(day)
  var vested = 0, missed = 0
  for at, lot in @lots {
    invariant vested + missed <= @grant.shares - @lots[at..].sum(each => each.tranche.shares)

    vested += lot.vested(served)
    missed += lot.missed(day)
  }

  (if day < @granted { 0 } else { vested }, missed)
}

// Returns where the shares stand at the end of `day`, if nothing else happens until then.
pub fn Account.position(self, day: Day) -> Position {
  require day >= @today
  claim never panics
  claim result.granted == @grant.shares and result.exercised == @exercised
  claim if day > @buy_by { result.exercisable == 0 }

  // The counts are the tranches' own, whether or not a clause has fired.
  claim result.vested() == @vested_by(day)
  claim if day < @forfeits_on { result.forfeited == @missed_by(day) } else { result.unvested == 0 }

  proof vesting_never_goes_back(self, @today, day)
  (vested, missed) = @totals(day)
  expired = if day > @buy_by {
    vested - @exercised
  } else if day > @earlier.buy_by {
    @earlier.unbought
  } else {
    0
  }

  Position.of(
    @grant.shares,
    vested,
    @exercised,
    expired,
    forfeited: if day >= @forfeits_on { @grant.shares - vested } else { missed },
  )
}

// Returns the first day after `day` on which the position differs, if nothing else happens. Shares
// only move one way, so a position that has changed never comes back, and a binary search will do.
pub fn Account.next_change(self, day: Day) -> Day? {
  require day >= @today
  claim if result is some(next) { next > day and @position(next) != @position(day) }
  claim every quiet in day..(result else calendar.last_day + 1) {
    @position(quiet) == @position(day)
  }

  now = @position(day)
  if @position(calendar.last_day) == now {
    proof quiet_between(self, day, calendar.last_day)
    return none
  }

  var same: Int = day, changed: Int = calendar.last_day
  while changed - same > 1 {
    // The first change is after `same`, and no later than `changed`.
    invariant @position(same) == now and @position(changed) != now

    middle = same + (changed - same) / 2
    if @position(middle) == now { same = middle } else { changed = middle }
  }

  proof quiet_between(self, day, same)
  changed
}

// Records an event of this grant. Events have to be applied in the order of their dates.
pub fn Account.apply(edit self, event: Event) fails Refusal {
  require event.day() >= @today
  claim @today == event.day() and @grant == old @grant

  // No event takes a share back, and one that's refused moves none.
  claim @position(@today).can_follow((old self).position(@today))
  claim if fails { identical(self, Account { ..old self, today: @today }) }

  // A purchase goes through if, and only if, that many shares are exercisable on its day.
  claim if event is :exercise(exercise) {
    succeeds == (exercise.shares <= (old self).position(@today).exercisable)
  }

  claim @exercised == old @exercised + if succeeds { event.shares_bought() } else { 0 }

  // Nothing else is refused without its reason.
  claim match event {
    :leave(_) => fails == (old @service).is_on_leave(@today)
    :acceleration(_) => succeeds
      == (@grant.is_in_term(@today)
        and old @departure is none
        and old @cancelled is none
        and old @accelerated != @today)
    :departure(departure) => succeeds == (old self).accepts(departure)
    :extension(extension) => succeeds
      == (old @departure is not none and @today <= min(old @buy_by, extension.through.day_number()))
    :cancellation(_) => succeeds == @grant.is_in_term(@today)
    :milestone(_) | :sale(_) => succeeds
    :exercise(_) => true
  }

  // A clause fires exactly when its triggers have happened, and then vests just what it says.
  // So does an acceleration. Nothing else changes the tranches, except that a milestone ends the
  // wait of those that need it.
  claim if succeeds { @lots == (old self).lots_after(event) }

  // The double trigger never fires without both a sale and a dismissal within its window.
  claim if succeeds and (old self).clause_fired_by(event) is :double(_) {
    @sale is some(sale) and @has_both_triggers(sale)
  }

  // Those triggers are the events that were recorded, and no others.
  claim @sale == if event is :sale(_) and @today >= @granted { @today } else { old @sale }
  claim if event is :departure(departure) and succeeds and old @departure is none {
    @departure == departure
  } else {
    @departure == old @departure
  }

  claim @died
    == if event is :departure(_) and succeeds and old @departure is not none {
      @today
    } else {
      old @died
    }

  claim @accelerated
    == if event is :acceleration(_) and succeeds { @today } else { old @accelerated }

  claim @cancelled
    == if event is :cancellation(_) and succeeds {
      some(old @cancelled else @today)
    } else {
      old @cancelled
    }

  // Only a leave pauses the service clock, and only a departure or a cancellation stops it.
  claim if succeeds { @service == (old self).service_after(event) }

  // A purchase window opens at a departure, and once more if a later sale fires the double trigger.
  // Only the board or a death can move its end.
  claim if succeeds { @buy_by == (old self).buy_by_after(event) }

  // The shares that had vested before such a sale keep their old window, and are bought first.
  // An extension or a death only lengthens that window while it's open.
  claim if event is :sale(_) and (old self).clause_fired_by(event) is :double(_) {
    @earlier.buy_by == old @buy_by
      and @earlier.unbought == (old self).vested_by(@today) - @exercised
  } else if event is :extension(extension) and succeeds and @today <= old @earlier.buy_by {
    @earlier == Batch { ..old @earlier, buy_by: @extended(old @earlier.buy_by, extension) }
  } else if @died != old @died {
    @earlier == Batch { ..old @earlier, buy_by: @inherited(old @earlier.buy_by, @today) }
  } else {
    bought = if @today <= @earlier.buy_by { @exercised - old @exercised } else { 0 }
    @earlier.buy_by == old @earlier.buy_by
      and @earlier.unbought == max(0, old @earlier.unbought - bought)
  }

  proof vesting_never_goes_back(self, @today, event.day())
  @today = event.day()
  match event {
    :leave(leave) => @take_leave(leave.through?.day_number() else calendar.last_day)
    :milestone(milestone) => @reach(milestone.name)
    :sale(sale) => @sell(sale)
    :acceleration(acceleration) => @accelerate(acceleration)
    :departure(departure) => @depart(departure)
    :extension(extension) => @extend(extension)
    :cancellation(cancellation) => @cancel(cancellation)
    :exercise(exercise) => @exercise(exercise.shares)
  }
}

// Returns the account as it would be after one more event, or none if that can't come next.
pub fn Account.after(self, event: Event) -> Account? {
  if event.day() < @today { return none }
  var next = copy self
  next.apply(event) catch _ { return none }
  next
}

// The only second departure is a death on a later day than the first, and nobody dies twice.
spec fn Account.accepts(self, departure: Departure) -> Bool {
  first = @departure else return departure.date >= @grant.granted
  departure.reason is :died
    and departure.date > first.date
    and first.reason is not :died
    and @died is none
}

spec type Fired = single(SingleTrigger) | double(DoubleTrigger) | neither

// Says which clause this event fires, if it comes next and isn't refused.
spec fn Account.clause_fired_by(self, event: Event) -> Fired {
  day = event.day()
  if not (@granted <= day <= @grant.expires.day_number()) or @cancelled is not none {
    return :neither
  }

  is_first_sale = event is :sale(_) and @sale is none
  if @grant.single_trigger is some(clause) and is_first_sale and @departure is none {
    return :single(clause)
  }

  clause = @grant.double_trigger else return :neither
  is_second_trigger = match event {
    :departure(departure) =>
      departure.reason is :dismissed and @sale is some(sale) and day <= clause.after_sale.end(sale)
    :sale(_) => @last_day_for_a_sale() is some(last) and day <= last
    else => false
  }

  if is_second_trigger { :double(clause) } else { :neither }
}

// After a dismissal that no sale has matched yet, returns the last day on which one would.
spec fn Account.last_day_for_a_sale(self) -> Int? {
  clause = try @grant.double_trigger
  window = try clause.before_sale
  departure = try @departure
  left = departure.date.day_number()
  if departure.reason is not :dismissed { return none }
  if @sale is some(sale) and left <= clause.after_sale.end(sale) { return none }
  min(window.end(left), @grant.expires.day_number())
}

spec fn Account.lots_after(self, event: Event) -> [Lot] {
  day = event.day()
  served = @service.months(day)
  if event is :acceleration(decision) {
    return lots.sped_up(@lots, decision.vests, decision.waives_conditions, served, day)
  }

  match @clause_fired_by(event) {
    :single(clause) => lots.sped_up(@lots, clause.vests, clause.waives_conditions, served, day)
    :double(clause) => lots.sped_up(@lots, clause.vests, clause.waives_conditions, served, day)
    :neither => if event is :milestone(milestone)
        and @departure is none
        and @cancelled is none
        and day <= @grant.expires.day_number() {
      @lots.map(lot => lot.reached(milestone.name, day))
    } else {
      @lots
    }
  }
}

spec fn Account.service_after(self, event: Event) -> Service {
  match event {
    :leave(leave) => @service.paused(event.day(), leave.last_day())
    :departure(_) | :cancellation(_) => @service.stopped(event.day())
    :milestone(_) | :sale(_) | :acceleration(_) | :extension(_) | :exercise(_) => @service
  }
}

spec fn Account.buy_by_after(self, event: Event) -> Int {
  day = event.day()
  match event {
    :departure(_) if @departure is not none => @inherited(@buy_by, day)
    :departure(departure) => min(@buy_by, @grant.last_day_to_buy(departure.reason, day))
    :sale(_) if @clause_fired_by(event) is :double(_) => {
      own = max(@buy_by, @grant.last_day_to_buy(:dismissed, day))
      if @died is some(died) { max(own, @grant.last_day_to_buy(:died, died)) } else { own }
    }
    :extension(extension) => @extended(@buy_by, extension)
    :cancellation(cancellation) => if cancellation.includes_vested {
      min(@buy_by, day)
    } else {
      @buy_by
    }
    :leave(_) | :milestone(_) | :sale(_) | :acceleration(_) | :exercise(_) => @buy_by
  }
}

// An extension never shortens a window, or takes it past the grant's expiry.
spec fn Account.extended(self, buy_by: Day, extension: Extension) -> Day {
  max(buy_by, min(extension.through.day_number(), @grant.expires.day_number()))
}

// A death after leaving never shortens a window, or reopens one that has closed.
spec fn Account.inherited(self, buy_by: Day, died: Day) -> Day {
  if died <= buy_by { max(buy_by, @grant.last_day_to_buy(:died, died)) } else { buy_by }
}

spec fn Account.has_both_triggers(self, sale: Day) -> Bool {
  clause = @grant.double_trigger else return false
  departure = @departure else return false
  left = departure.date.day_number()
  is_after_sale = sale <= left <= clause.after_sale.end(sale)
  is_before_sale = clause.before_sale is some(window) and left <= sale <= window.end(left)
  departure.reason is :dismissed and (is_after_sale or is_before_sale)
}

// Only the schedule waits for the employee. Every deadline keeps its date.
fn Account.take_leave(edit self, through: Day) fails Refusal {
  require through >= @today
  claim @position(@today) == (old self).position(@today)

  if @service.is_on_leave(@today) { fail :already_on_leave }
  @service.pause(@today, through)
}

// Someone on leave is still in service, but no service counts for a grant that has been cancelled.
fn Account.is_in_service(self) -> Bool {
  @departure is none and @cancelled is none and @today <= @service.ends
}

// The employee has left, but their unvested shares are kept in case the company is sold.
fn Account.is_held(self) -> Bool { @departure is not none and @today < @forfeits_on }

fn Account.reach(edit self, milestone: Str) {
  claim @position(@today).can_follow((old self).position(@today))
  claim identical(self, Account { ..old self, lots: @lots })
  claim @lots
    == if @is_in_service() {
      (old @lots).map(lot => lot.reached(milestone, @today))
    } else {
      old @lots
    }

  if not @is_in_service() { return }
  for edit lot in @lots { lot.reach(milestone, @today) }
}

fn Account.sell(edit self, sale: Sale) {
  require sale.date.day_number() == @today
  claim @lots == (old self).lots_after(:sale(sale))
  claim @position(@today).can_follow((old self).position(@today))

  if @today < @granted { return }
  if @grant.double_trigger is some(clause) and @departure is some(departure) and @is_held() {
    // The dismissal's purchase window may be over, so the shares that vest now get their own.
    // That lasts at least as long as the old one, which may have been extended, and as the
    // estate's.
    @earlier = Batch { unbought: @totals(@today).0 - @exercised, buy_by: @buy_by }
    @buy_by = max(@buy_by, @grant.last_day_to_buy(departure.reason, @today))
    if @died is some(died) { @buy_by = max(@buy_by, @grant.last_day_to_buy(:died, died)) }
    @forfeits_on = @today
    @sale = @today
    @speed_up(clause.vests, clause.waives_conditions)
    return
  }

  is_first = @sale is none
  @sale = @today
  if @grant.single_trigger is some(clause) and is_first and @is_in_service() {
    @speed_up(clause.vests, clause.waives_conditions)
  }
}

// The board can only decide about a grant between its date and its expiry.
fn Account.check_decision_date(self) fails Refusal {
  if @today < @granted { fail :decided_before_grant(@grant.granted) }
  if @today > @grant.expires.day_number() { fail :decided_after_expiry(@grant.expires) }
}

fn Account.accelerate(edit self, acceleration: Acceleration) fails Refusal {
  claim @position(@today).can_follow((old self).position(@today))

  if @departure is some(departure) { fail :accelerated_after_leaving(departure.date) }
  @check_decision_date()
  if @cancelled is some(day) {
    fail :accelerated_after_cancelling(Date.from_day_number(day))
  }

  // Two in one day would vest more or less according to which of them was listed first.
  if @accelerated == @today { fail :already_accelerated }
  @accelerated = @today
  @speed_up(acceleration.vests, acceleration.waives_conditions)
}

fn Account.speed_up(edit self, by: SpeedUp, waives_conditions: Bool) {
  require @sale is not none or @accelerated is not none
  claim identical(self, Account { ..old self, lots: @lots })
  claim @lots == lots.sped_up(old @lots, by, waives_conditions, @service.months(@today), @today)
  claim @vested_by(@today) >= (old self).vested_by(@today)
  claim @missed_by(@today) == (old self).missed_by(@today)

  served = @service.months(@today)
  @lots = lots.sped_up(@lots, by, waives_conditions, served, @today)
}

fn Account.depart(edit self, departure: Departure) fails Refusal {
  require departure.date.day_number() == @today
  claim succeeds == (old self).accepts(departure)
  claim @position(@today).can_follow((old self).position(@today))
  claim if succeeds { @buy_by == (old self).buy_by_after(:departure(departure)) }
  claim if succeeds { @lots == (old self).lots_after(:departure(departure)) }

  if @departure is some(first) {
    has_died = first.reason is :died or @died is not none
    if departure.reason is not :died or departure.date == first.date or has_died {
      fail :already_left
    }

    // The estate gets more time to buy. The reason for leaving stays what it was.
    @died = @today
    @lengthen_open_windows(@grant.last_day_to_buy(:died, @today))
    return
  }

  if @today < @granted { fail :left_before_grant }

  var forfeits_on: DayAfter = @today
  if @grant.double_trigger is some(clause) and departure.reason is :dismissed and @is_in_service() {
    if @sale is some(sale) and @today <= clause.after_sale.end(sale) {
      @speed_up(clause.vests, clause.waives_conditions)
    } else if clause.before_sale is some(window) {
      forfeits_on = window.end(@today) + 1
    }
  }

  @service.stop(@today)
  @departure = departure
  @forfeits_on = min(@forfeits_on, forfeits_on)
  @buy_by = min(@buy_by, @grant.last_day_to_buy(departure.reason, @today))
}

fn Account.extend(edit self, extension: Extension) fails Refusal {
  claim @position(@today) == (old self).position(@today)

  if @today > @buy_by { fail :window_closed(Date.from_day_number(@buy_by)) }
  @check_decision_date()
  if @departure is none { fail :extended_before_leaving }
  if extension.through < extension.date { fail :extension_ends_before_its_date }

  @lengthen_open_windows(min(extension.through, @grant.expires).day_number())
}

// Shares whose window has closed stay expired.
fn Account.lengthen_open_windows(edit self, through: Day) {
  require @departure is not none and through <= @grant.expires.day_number()

  if @today <= @buy_by { @buy_by = max(@buy_by, through) }
  if @today <= @earlier.buy_by { @earlier.buy_by = max(@earlier.buy_by, through) }
}

fn Account.cancel(edit self, cancellation: Cancellation) fails Refusal {
  claim @position(@today).can_follow((old self).position(@today))

  @check_decision_date()
  @service.stop(@today)
  @forfeits_on = min(@forfeits_on, @today)
  if @cancelled is none { @cancelled = @today }
  if cancellation.includes_vested { @buy_by = min(@buy_by, @today) }
}

fn Account.exercise(edit self, shares: SomeShares) fails Refusal {
  claim succeeds == (shares <= (old self).position(@today).exercisable)
  claim @exercised == old @exercised + if succeeds { shares } else { 0 }
  claim if succeeds {
    @granted <= @today <= @buy_by and @exercised <= @vested_by(@today)
  }

  if @today > @buy_by { fail :window_closed(Date.from_day_number(@buy_by)) }
  exercisable = @position(@today).exercisable
  if shares > exercisable { fail :not_exercisable(exercisable) }
  @exercised += shares

  // The shares that would expire first are bought first.
  if @today <= @earlier.buy_by { @earlier.unbought -= min(shares, @earlier.unbought) }
}

pub proof fn time_takes_nothing_back(account: Account, earlier: Day, later: Day) {
  require account.today <= earlier <= later
  claim account.position(later).can_follow(account.position(earlier))

  vesting_never_goes_back(account, earlier, later)
}

pub proof fn nothing_vests_before_the_cliff(account: Account, day: Day) {
  require account.today <= day and account.sale is none and account.accelerated is none
  require every lot in account.lots { account.service.months(day) < lot.tranche.cliff }
  claim account.position(day).vested() == 0
}

pub proof fn time_vests_nothing_after_a_departure(account: Account, day: Day) {
  require account.today <= day and account.departure is not none
  claim account.position(day).vested() == account.position(account.today).vested()
}

// A clause or an acceleration vests its percentage of my unvested shares that wait for no
// milestone, short by less than one share, however they're split into tranches.
pub proof fn a_clause_vests_its_whole_percentage(
  before: Account,
  event: Event,
  after: Account,
  percent: Percent,
  waives_conditions: Bool,
) {
  require before.after(event) == after
  require match before.clause_fired_by(event) {
    :single(clause) =>
      clause.vests == :percent(percent) and clause.waives_conditions == waives_conditions
    :double(clause) =>
      clause.vests == :percent(percent) and clause.waives_conditions == waives_conditions
    :neither => event is :acceleration(decision)
      and decision.vests == :percent(percent)
      and decision.waives_conditions == waives_conditions
  }

  spec day = event.day()
  spec served = before.service.months(day)
  spec unvested = lots.pooled(before.lots, waives_conditions, served, day)
  spec gained =
    after.position(day).vested() - lots.caught_up(before.lots, waives_conditions, served, day)
  claim gained * 100 <= unvested * percent < (gained + 1) * 100

  prove after.service.months(day) == served
  prove after.lots == lots.sped_up(before.lots, :percent(percent), waives_conditions, served, day)
  prove after.position(day).vested() == after.lots.sum(lot => lot.vested(served))
}

// A purchase saves as many shares as it can from expiring by any later day.
pub proof fn what_expires_first_is_bought_first(
  before: Account,
  event: Event,
  after: Account,
  day: Day,
) {
  require event is :exercise(_) and before.after(event) == after and event.day() <= day

  spec already_lost = before.position(event.day()).expired
  claim after.position(day).expired
    == max(already_lost, before.position(day).expired - event.shares_bought())
}

// While a second window is open, just the shares expire that would have done so without the sale.
pub proof fn a_sale_leaves_the_first_window_alone(
  before: Account,
  event: Event,
  after: Account,
  day: Day,
) {
  require event is :sale(_) and before.after(event) == after and event.day() <= day <= after.buy_by
  claim after.position(day).expired == before.position(day).expired

  // A sale only opens a window after a dismissal, when time vests nothing more.
  if before.clause_fired_by(event) is :double(_) {
    prove before.is_held() and before.earlier.unbought == 0
    prove before.vested_by(day) == before.vested_by(event.day())
  }
}

proof fn quiet_between(account: Account, first: Day, last: Day) {
  require account.today <= first <= last and account.position(first) == account.position(last)
  claim every day in first..=last { account.position(day) == account.position(first) } by {
    time_takes_nothing_back(account, first, day)
    time_takes_nothing_back(account, day, last)
  }
}

proof fn vesting_never_goes_back(account: Account, earlier: Day, later: Day) {
  require earlier <= later
  claim account.vested_by(earlier) <= account.vested_by(later)

  spec before = account.service.months(earlier)
  spec after = account.service.months(later)
  prove every lot in account.lots { lot.vested(before) <= lot.vested(after) } by {
    lots.lot_never_goes_back(lot, before, after)
  }
}
