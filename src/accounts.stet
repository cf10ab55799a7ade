// One grant's account. It records what has happened, and works out from that where the shares
// stand on any later day, so the mere passing of time never has to be recorded.
import ./calendar { Day }
import ./lots { Lot }
import ./position { Position }
import ./refusals { Refusal }
import ./service { Service }
import ./terms { Grant, Shares }

pub type Account {
  pub readonly grant: Grant,
  granted: Day,
  service: Service,
  lots: List<Lot>,
  forfeits_on: Int,          // Whatever is unvested on this day is forfeited.
  pub readonly buy_by: Day,  // Whatever is exercisable after this day expires.
}
  claim @lots.sum(lot => lot.tranche.shares) == @grant.shares
  // Vesting has stopped by the time that shares are forfeited or expire.
  claim max(@granted, @service.ends) <= min(@forfeits_on, @buy_by)

pub fn Account.open(take grant: Grant) -> Account fails Refusal {
  if grant.tranches.sum(tranche => i128(tranche.shares)) != grant.shares {
    fail :tranches_dont_add_up
  }

  granted = grant.granted.day_number()
  expires = grant.expires.day_number()
  Account {
    granted,
    service: Service.new((grant.vesting_start else grant.granted).day_number(), expires),
    lots: grant.tranches.map(tranche => Lot.new(tranche)),
    forfeits_on: expires + 1,
    buy_by: expires,
    grant,
  }
}

// Service before the grant date counts, but what it earned only vests once the grant is made.
fn Account.vested(self, day: Day) -> Shares {
  if day < @granted { return 0 }
  served = @service.months(day)
  @lots.sum(lot => lot.vested(served))
}

// Returns where the shares stand at the end of `day`.
pub fn Account.position(self, day: Day) -> Position {
  claim result.granted == @grant.shares
  claim if day > @buy_by { result.exercisable == 0 }

  vested = @vested(day)
  Position.of(
    @grant.shares,
    vested,
    exercised: 0,
    expired: if day > @buy_by { vested } else { 0 },
    forfeited: if day >= @forfeits_on { @grant.shares - vested } else { 0 },
  )
}

pub proof fn time_takes_nothing_back(account: Account, earlier: Day, later: Day) {
  require earlier <= later
  claim account.position(later).can_follow(account.position(earlier))

  service.service_never_goes_back(account.service, earlier, later)
  spec before = account.service.months(earlier)
  spec after = account.service.months(later)
  prove every lot in account.lots { lot.vested(before) <= lot.vested(after) } by {
    lots.lot_never_goes_back(lot, before, after)
  }
}
