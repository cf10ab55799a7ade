// What holds of any one account, as time passes or one more event comes.
part of accounts

pub proof fn time_takes_nothing_back(account: Account, earlier: Day, later: Day) {
  require account.today <= earlier <= later
  claim account.position(later).can_follow(account.position(earlier))

  vesting_never_goes_back(account, earlier, later)
}

// This rule stands on its own, and no other proof uses it. Unlike the promise that vesting follows
// paid service, it doesn't rest on the schedule's formula.
pub proof fn nothing_vests_before_the_cliff(account: Account, day: Day) {
  require account.today <= day and account.sale is none and account.accelerated is none
  require every lot in account.lots {
    if account.service.months(day) is :months(served) { served < lot.tranche.cliff }
  }

  claim account.position(day).vested() == 0
}

// This rule stands on its own too. Unlike that promise, it also holds after a clause or an
// acceleration, and while shares are held for a sale.
pub proof fn time_vests_nothing_after_a_departure(account: Account, day: Day) {
  require account.today <= day and account.departure is not none
  claim account.position(day).vested() == account.position(account.today).vested()
}

// A clause or an acceleration vests its percentage of my unvested shares that wait for no
// milestone, short by less than one share, however they're split into tranches.
pub proof fn a_clause_vests_its_whole_percentage(
  before: Account,
  event: Event,
  after: Account,
  boost: Boost,
  percent: Percent,
) {
  require before.after(event) == after
  require before.boost_from(event) == boost and boost.vests == :percent(percent)

  spec day = event.day()
  spec served = before.service.months(day)
  spec unvested = lots.pooled(before.lots, boost, served, day)
  spec gained = after.position(day).vested() - lots.caught_up(before.lots, boost, served, day)
  claim gained * 100 <= unvested * percent < (gained + 1) * 100

  prove after.service.months(day) == served
  prove after.lots == lots.sped_up(before.lots, boost, served, day)
  prove after.position(day).vested() == after.lots.sum(lot => lot.vested(served))
}

// A purchase saves as many shares as it can from expiring by any later day.
pub proof fn what_expires_first_is_bought_first(
  before: Account,
  event: Event,
  after: Account,
  day: Day,
) {
  require event is :exercise(_) and before.after(event) == after and event.day() <= day

  spec already_lost = before.position(event.day()).expired
  claim after.position(day).expired
    == max(already_lost, before.position(day).expired - event.shares_bought())
}

// While a second window is open, just the shares expire that would have done so without the sale.
pub proof fn a_sale_leaves_the_first_window_alone(
  before: Account,
  event: Event,
  after: Account,
  day: Day,
) {
  require event is :sale(_) and before.after(event) == after and event.day() <= day <= after.buy_by
  claim after.position(day).expired == before.position(day).expired

  // A sale only opens a window after a dismissal, when time vests nothing more.
  if before.clause_fired_by(event) is :double(_) {
    prove before.is_held() and before.first_window.unbought == 0
    prove before.vested_by(day) == before.vested_by(event.day())
  }
}

proof fn quiet_between(account: Account, first: Day, last: Day) {
  require account.today <= first <= last and account.position(first) == account.position(last)
  claim every day in first..=last { account.position(day) == account.position(first) } by {
    time_takes_nothing_back(account, first, day)
    time_takes_nothing_back(account, day, last)
  }
}

proof fn vesting_never_goes_back(account: Account, earlier: Day, later: Day) {
  require earlier <= later
  claim account.vested_by(earlier) <= account.vested_by(later)

  spec before = account.service.months(earlier)
  spec after = account.service.months(later)
  prove every lot in account.lots { lot.vested(before) <= lot.vested(after) } by {
    lots.lot_never_goes_back(lot, before, after)
  }
}
