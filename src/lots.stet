// A tranche, together with what has happened to it.
import ./calendar { Day }
import ./terms { Shares, Tranche }

pub type Lot {
  pub readonly tranche: Tranche,
  pub readonly is_waiting: Bool,  // This is true until the tranche's condition is met.
}

pub fn Lot.new(take tranche: Tranche) -> Lot {
  Lot { is_waiting: tranche.condition is not none, tranche }
}

// The schedule keeps running while a lot waits, so it catches up when its condition is met.
pub fn Lot.vested(self, served: Size) -> Shares {
  claim result <= @tranche.shares
  claim if @is_waiting { result == 0 }

  if @is_waiting { 0 } else { @tranche.scheduled(served) }
}

// Returns the shares that are lost by `day` because their milestone wasn't reached in time.
pub fn Lot.missed(self, day: Day) -> Shares {
  if @is_waiting and day > @tranche.deadline() { @tranche.shares } else { 0 }
}

pub fn Lot.reach(edit self, milestone: Str, day: Day) {
  claim @tranche == old @tranche
  claim @is_waiting
    == (old @is_waiting and not (@tranche.needs(milestone) and day <= @tranche.deadline()))

  if @tranche.needs(milestone) and day <= @tranche.deadline() { @is_waiting = false }
}

pub proof fn lot_never_goes_back(lot: Lot, earlier: Size, later: Size) {
  require earlier <= later
  claim lot.vested(earlier) <= lot.vested(later)

  terms.schedule_never_goes_back(lot.tranche, earlier, later)
}
