// A slow model of one grant, which lives through every day and moves shares from pile to pile. It
// shares only its input types with the library.
import time { Date }
import ./calendar { Period }
import ./clauses { SpeedUp }
import ./events { Departure, Event }
import ./terms { Grant, Reason, Tranche }

type Part {
  tranche: Tranche,
  unvested: Int,
  vested: Int = 0,
  is_met: Bool,
  credit: Int = 0,
  early: Int = 0,
}

// Exercisable shares. Until the employee leaves, they last as long as the grant.
type Pile { shares: Int = 0, last_day: Date }

pub type Model {
  grant: Grant,
  today: Date,
  parts: List<Part>,
  piles: List<Pile>,
  exercised: Int = 0,
  expired: Int = 0,
  forfeited: Int = 0,
  paid_days: Int = 0,
  has_started: Bool = false,  // The vesting start came while the grant was running.
  leave_ends: Date? = none,
  sales: List<Date> = [],
  accelerations: List<Date> = [],
  left: Departure? = none,
  estate_until: Date? = none,  // The employee died after leaving.
  held_until: Date? = none,
  extensions: List<Date> = [],
  is_cancelled: Bool = false,
  is_closed: Bool = false,  // The vested shares were cancelled too.
}

pub fn Model.new(grant: Grant, today: Date) -> Model {
  parts = grant.tranches.map(tranche => Part {
    tranche,
    unvested: tranche.shares,
    is_met: tranche.condition is none,
  })

  Model { grant, today, parts, piles: [Pile { last_day: grant.expires }] }
}

fn plus(date: Date, period: Period) -> Date {
  later = match period {
    :days(count) => date.plus_days(count)
    :months(count) => date.plus_months(count)
  }

  later else panic("the model's dates are small")
}

pub fn Model.counts(self) -> List<Int> {
  [@parts.sum(part => part.unvested), @exercisable(), @exercised, @expired, @forfeited]
}

fn Model.exercisable(self) -> Int { @piles.sum(pile => pile.shares) }

fn Model.is_on_leave(self) -> Bool { @leave_ends is some(last) and @today <= last }

// The leave turned out to belong to an earlier job than this grant's.
pub fn Model.forget_leave(edit self) { @leave_ends = none }

fn Model.is_running(self) -> Bool {
  @left is none and not @is_cancelled and @today <= @grant.expires
}

fn Model.is_in_term(self) -> Bool { @grant.granted <= @today <= @grant.expires }

fn Model.start(self) -> Date { @grant.vesting_start else @grant.granted }

pub fn Model.next_day(edit self) {
  is_paid = @left is none and not @is_on_leave()
  if is_paid and @start() <= @today < @grant.expires { @paid_days += 1 }
  @today = plus(@today, :days(1))
  if @today == @start() and @is_running() { @has_started = true }

  for edit pile in @piles {
    if @today > pile.last_day { @expired += replace(edit pile.shares, 0) }
  }

  for edit part in @parts {
    if not part.is_met and part.tranche.condition?.deadline is some(last) and @today > last {
      @forfeited += replace(edit part.unvested, 0)
    }
  }

  if @held_until is some(last) and @today > last { @forfeit_all() }
  if @today > @grant.expires { @forfeit_all() }
  @vest()
}

fn Model.forfeit_all(edit self) {
  for edit part in @parts { @forfeited += replace(edit part.unvested, 0) }
  @held_until = none
}

fn Model.months_served(self) -> Int {
  var months = 0
  while plus(@start(), :months(months + 1)) <= plus(@start(), :days(@paid_days)) { months += 1 }
  months
}

fn Part.earned(self, months_served: Int, has_started: Bool) -> Int {
  if not has_started and @credit == 0 { return @early }
  months = months_served + @credit
  var due = 0
  for month in 0..=months {
    if month >= @tranche.months {
      due = @tranche.shares
    } else if month % @tranche.every == 0 {
      due = @tranche.shares * month / @tranche.months
    }
  }

  min(@tranche.shares, @early + if months < @tranche.cliff { 0 } else { due })
}

fn Model.vest(edit self) {
  if @today < @grant.granted { return }
  served = @months_served()
  for edit part in @parts {
    if not part.is_met or part.unvested == 0 { continue }
    shares = part.earned(served, @has_started) - part.vested
    part.unvested -= shares
    part.vested += shares
    @piles[@piles.size - 1].shares += shares
  }
}

fn Model.speed_up(edit self, by: SpeedUp, waives_conditions: Bool) {
  served = @months_served()
  for edit part in @parts {
    if waives_conditions { part.is_met = true }
  }

  @vest()
  var together = 0, given = 0
  for edit part in @parts {
    match by {
      :percent(percent) => if part.is_met {
        together += part.unvested
        shares = together * percent / 100 - given
        part.early += shares
        given += shares
      } else {
        part.early += (part.tranche.shares - part.earned(served, @has_started)) * percent / 100
      }
      :months(months) => part.credit += months
    }
  }

  @vest()
}

fn Model.window_from_today(self, reason: Reason) -> Date {
  window = match reason {
    :resigned => @grant.windows.resigned
    :dismissed => @grant.windows.dismissed
    :dismissed_for_cause => @grant.windows.dismissed_for_cause
    :disabled => @grant.windows.disabled
    :died => @grant.windows.died
  }

  min(plus(@today, window), @grant.expires)
}

// Applies one of today's events. Returns false, and changes nothing, if it has to be refused.
pub fn Model.accepts(edit self, event: Event) -> Bool {
  match event {
    :leave(leave) => {
      if @left is not none or @is_on_leave() { return false }
      @leave_ends = leave.through else plus(@today, :months(1200))
    }
    :milestone(milestone) => return @reach(milestone.name)
    :sale(_) => if @today >= @grant.granted { @sell() }
    :acceleration(acceleration) => {
      if not @is_in_term() or not @is_running() or @accelerations.has(@today) { return false }
      @accelerations.push(@today)
      @speed_up(acceleration.vests, acceleration.waives_conditions)
    }
    :departure(departure) => {
      if @left is some(left) { return departure.reason is :died and @die_after(left) }
      if @today < @grant.granted { return false }
      @depart(departure)
    }
    :extension(extension) => return @extend(extension.through)
    :cancellation(cancellation) => return @cancel(cancellation.includes_vested)
    :exercise(exercise) => {
      if exercise.shares > @exercisable() { return false }
      for _ in 0..exercise.shares {
        oldest = @piles.find_where(pile => pile.shares > 0) else panic("there are enough")
        @piles[oldest].shares -= 1
        @exercised += 1
      }
    }
  }

  true
}

fn Model.reach(edit self, name: Str) -> Bool {
  var is_known = false
  is_running = @is_running()
  for edit part in @parts {
    if part.tranche.condition is some(condition) and condition.milestone == name {
      is_known = true
      if is_running { part.is_met = true }
    }
  }

  @vest()
  is_known
}

fn Model.sell(edit self) {
  if @grant.single_trigger is some(clause) and @sales.is_empty() and @is_running() {
    @speed_up(clause.vests, clause.waives_conditions)
  }

  if @grant.double_trigger is some(clause) and @held_until is not none {
    var last_day = @window_from_today(:dismissed)
    for through in @extensions { last_day = max(last_day, through) }
    if @estate_until is some(until) { last_day = max(last_day, until) }
    @piles.push(Pile { last_day })
    @speed_up(clause.vests, clause.waives_conditions)
    @forfeit_all()
  }

  @sales.push(@today)
}

fn Model.depart(edit self, departure: Departure) {
  if @grant.double_trigger is some(clause) and departure.reason is :dismissed and @is_running() {
    if @sales.any(sale => @today <= plus(sale, clause.after_sale)) {
      @speed_up(clause.vests, clause.waives_conditions)
    } else if clause.before_sale is some(window) {
      @held_until = plus(@today, window)
    }
  }

  if @held_until is none { @forfeit_all() }
  if not @is_closed { @piles[0].last_day = @window_from_today(departure.reason) }
  @left = departure
}

fn Model.die_after(edit self, left: Departure) -> Bool {
  if left.date == @today or left.reason is :died or @estate_until is not none { return false }

  // A pile whose last day has passed is gone, and so is one that was cancelled before today.
  last_day = @window_from_today(:died)
  for edit pile in @piles {
    if @today <= pile.last_day < last_day { pile.last_day = last_day }
  }

  @estate_until = last_day
  true
}

fn Model.extend(edit self, through: Date) -> Bool {
  if not @is_in_term() or @left is none or through < @today { return false }
  if @piles.all(pile => pile.last_day < @today) { return false }

  last_day = min(through, @grant.expires)
  for edit pile in @piles {
    if @today <= pile.last_day < last_day { pile.last_day = last_day }
  }

  @extensions.push(last_day)
  true
}

fn Model.cancel(edit self, includes_vested: Bool) -> Bool {
  if not @is_in_term() { return false }
  @is_cancelled = true
  @forfeit_all()
  if includes_vested {
    @is_closed = true
    for edit pile in @piles { pile.last_day = min(pile.last_day, @today) }
  }

  true
}
