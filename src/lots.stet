// A tranche, together with what has happened to it.
import ./terms { Shares, Tranche }

pub type Lot { pub readonly tranche: Tranche }

pub fn Lot.new(take tranche: Tranche) -> Lot { Lot { tranche } }

pub fn Lot.vested(self, served: Size) -> Shares {
  claim result <= @tranche.shares

  @tranche.scheduled(served)
}

pub proof fn lot_never_goes_back(lot: Lot, earlier: Size, later: Size) {
  require earlier <= later
  claim lot.vested(earlier) <= lot.vested(later)

  terms.schedule_never_goes_back(lot.tranche, earlier, later)
}
