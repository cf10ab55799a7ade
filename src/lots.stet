// A tranche, together with what has happened to it: its milestone, and any boosts that clauses and
// accelerations have given it.
import ./calendar { Day, Months }
import ./clauses { Boost, Percent }
import ./service { Served }
import ./terms { Shares, Tranche }

pub type Lot {
  pub readonly tranche: Tranche,
  pub readonly is_waiting: Bool,  // This is true until the tranche's condition is met or waived.
  extra_months: Months = 0,  // Boosts have added these to the employee's service.
  extra_shares: Shares = 0,  // Boosts have brought these forward, from the end of the schedule.
}

pub fn Lot.new(take tranche: Tranche) -> Lot {
  claim result.is_waiting == (result.tranche.condition is not none)

  Lot { is_waiting: tranche.condition is not none, tranche }
}

pub spec fn Lot.is_on_schedule(self) -> Bool { @extra_months == 0 and @extra_shares == 0 }

// Returns how many months along its schedule the lot is. Before the vesting start that's none,
// unless there are extra months. Those count from it.
fn Lot.progress(self, served: Served) -> Size? {
  match served {
    :months(months) => months + @extra_months
    :not_started => if @extra_months > 0 { @extra_months } else { none }
  }
}

fn Lot.scheduled(self, served: Served) -> Shares {
  claim if served is :months(months) { result == @tranche.scheduled(months + @extra_months) }
  claim if served is :not_started {
    result == if @extra_months > 0 { @tranche.scheduled(@extra_months) } else { 0 }
  }

  if @progress(served) is some(months) { @tranche.scheduled(months) } else { 0 }
}

// Returns the shares that need no more service.
fn Lot.earned(self, served: Served) -> Shares {
  claim result <= @tranche.shares
  claim result == min(@tranche.shares, @scheduled(served) + @extra_shares)

  scheduled = @scheduled(served)
  scheduled + min(@extra_shares, @tranche.shares - scheduled)
}

fn Lot.unearned(self, served: Served) -> Shares { @tranche.shares - @earned(served) }

// The schedule keeps running while a lot waits, so it catches up when its condition is met.
pub fn Lot.vested(self, served: Served) -> Shares {
  claim result <= @tranche.shares
  claim if @is_waiting { result == 0 }
  claim if not @is_waiting and @is_on_schedule() {
    result == if served is :months(months) { @tranche.scheduled(months) } else { 0 }
  }

  // What a boost has added does vest, and no more than that.
  claim if not @is_waiting {
    result == min(@tranche.shares, @scheduled(served) + @extra_shares)
  }

  if @is_waiting { 0 } else { @earned(served) }
}

// Returns the shares that are lost by `day` because their milestone wasn't reached in time.
pub fn Lot.missed(self, day: Day) -> Shares {
  // A boost doesn't save a tranche that is still waiting, or cost one that isn't.
  spec is_late = @tranche.condition?.deadline is some(deadline) and day > deadline.day_number()
  claim result == if @is_waiting and is_late { @tranche.shares } else { 0 }

  if @is_waiting and day > @tranche.deadline() { @tranche.shares } else { 0 }
}

pub fn Lot.reach(edit self, milestone: Str, day: Day) {
  claim self == (old self).reached(milestone, day)
  claim @tranche == old @tranche
  claim @is_waiting
    == (old @is_waiting and not (@tranche.needs(milestone) and day <= @tranche.deadline()))

  if @tranche.needs(milestone) and day <= @tranche.deadline() { @is_waiting = false }
}

// A milestone can end the wait, and changes nothing else.
pub spec fn Lot.reached(self, milestone: Str, day: Day) -> Lot {
  is_met = @tranche.condition is some(condition)
    and condition.milestone == milestone
    and (condition.deadline is not some(deadline) or day <= deadline.day_number())
  if is_met { Lot { ..self, is_waiting: false } } else { self }
}

fn Lot.keeps_waiting(self, boost: Boost, day: Day) -> Bool {
  @is_waiting and not (boost.waives_conditions and day <= @tranche.deadline())
}

// Adds up the vested shares that a boost finds, once any lots that it waives have caught up.
pub spec fn caught_up(lots: [Lot], boost: Boost, served: Served, day: Day) -> Int {
  lots.sum(lot => if lot.keeps_waiting(boost, day) { 0 } else { lot.earned(served) })
}

// Adds up the shares that are then unvested, and wait for no milestone.
pub spec fn pooled(lots: [Lot], boost: Boost, served: Served, day: Day) -> Int {
  lots.sum(lot => if lot.keeps_waiting(boost, day) {
    0
  } else {
    lot.tranche.shares - lot.earned(served)
  })
}

// Returns a grant's lots as they are once a clause or an acceleration has boosted them on `day`.
pub fn sped_up(lots: [Lot], boost: Boost, served: Served, day: Day) -> List<Lot> {
  proved require lots.sum(lot => lot.tranche.shares) <= Int.max_value()
  claim never panics
  claim result.size == lots.size
  claim every at, lot in lots {
    before = pooled(lots[..at], boost, served, day)
    result[at] == lot.sped_up(boost, served, day, before)
  }

  // A boost takes nothing back, and only its waiver ends a wait.
  claim result.map(lot => lot.tranche) == lots.map(lot => lot.tranche)
  claim result.sum(lot => lot.missed(day)) == lots.sum(lot => lot.missed(day))
  claim result.sum(lot => lot.vested(served)) >= lots.sum(lot => lot.vested(served))
  claim every at, lot in result { lot.is_waiting == lots[at].keeps_waiting(boost, day) }

  // A percentage is rounded down just once.
  claim if boost.vests is :percent(percent) {
    result.sum(lot => lot.vested(served))
      == caught_up(lots, boost, served, day) + pooled(lots, boost, served, day) * percent / 100
  }

  var after = List<Lot>(), total: Shares = 0
  for at, lot in lots {
    invariant total == pooled(lots[..at], boost, served, day)
    invariant total <= lots[..at].sum(each => each.tranche.shares)
    invariant after.map(each => each.tranche) == lots[..at].map(each => each.tranche)
    invariant after.sum(each => each.missed(day)) == lots[..at].sum(each => each.missed(day))
    invariant after.sum(each => each.vested(served)) >= lots[..at].sum(each => each.vested(served))
    invariant if boost.vests is :percent(percent) {
      after.sum(each => each.vested(served))
        == caught_up(lots[..at], boost, served, day) + total * percent / 100
    }

    after.push(lot.sped_up(boost, served, day, total))
    if not lot.keeps_waiting(boost, day) { total += lot.unearned(served) }
  }

  after
}

// `pooled_before` is the running total of the unvested shares in the lots that are listed before
// this one, and wait for no milestone.
fn Lot.sped_up(self, boost: Boost, served: Served, day: Day, pooled_before: Shares) -> Lot {
  require pooled_before <= Int.max_value() - @tranche.shares
  claim never panics
  claim result.tranche == @tranche and result.missed(day) == @missed(day)
  claim result.vested(served) >= @vested(served)
  claim if boost.vests is :percent(percent) {
    left = @tranche.shares - @earned(served)
    gained = result.earned(served) - @earned(served)
    if result.is_waiting {
      gained == left * percent / 100
    } else {
      pooled_before * percent / 100 + gained == (pooled_before + left) * percent / 100
    }
  }

  claim if boost.vests is :months(months) {
    result.extra_months == min(@extra_months + months, calendar.all_months)
      and result.extra_shares == @extra_shares
  } else {
    result.extra_months == @extra_months
  }

  // The tranche goes on waiting for its milestone, unless the boost waives that in time.
  claim result.is_waiting
    == (@is_waiting and (not boost.waives_conditions or day > @tranche.deadline()))

  is_waiting = @keeps_waiting(boost, day)
  match boost.vests {
    :percent(percent) => {
      // It's the running total that is rounded down, so fractions of a share aren't lost along the
      // way. A lot that may never vest stays out of it.
      before = if is_waiting { 0 } else { pooled_before }
      early = percent_of(before + @unearned(served), percent) - percent_of(before, percent)
      ahead = @earned(served) + early - @scheduled(served)
      Lot { ..self, is_waiting, extra_shares: ahead }
    }
    :months(months) => {
      // No schedule is longer than the calendar, so more months than that would add nothing.
      extra_months = min(@extra_months + months, calendar.all_months)
      proof more_months_release_no_less(self, extra_months, served)
      Lot { ..self, is_waiting, extra_months }
    }
  }
}

fn percent_of(shares: Shares, percent: Percent) -> Shares {
  shares.mul_div(percent, 100, :floor) else never
}

pub proof fn lot_never_goes_back(lot: Lot, earlier: Served, later: Served) {
  require earlier.is_at_most(later)
  claim lot.vested(earlier) <= lot.vested(later)

  if lot.progress(earlier) is some(from) and lot.progress(later) is some(to) {
    terms.schedule_never_goes_back(lot.tranche, from, to)
  }
}

proof fn more_months_release_no_less(lot: Lot, extra_months: Months, served: Served) {
  require lot.extra_months <= extra_months

  spec ahead = Lot { ..lot, extra_months }
  claim lot.scheduled(served) <= ahead.scheduled(served)

  // The lot is only further along the same schedule.
  if lot.progress(served) is some(from) and ahead.progress(served) is some(to) {
    terms.schedule_never_goes_back(lot.tranche, from, to)
  }
}
