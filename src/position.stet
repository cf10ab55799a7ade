// Where the shares of one grant stand on one day.
import json { Json }
import ./terms { Shares }

pub type Position {
  pub readonly granted: Shares,
  pub readonly unvested: Shares,
  pub readonly exercisable: Shares,
  pub readonly exercised: Shares,
  pub readonly expired: Shares,    // These vested, but weren't bought in time.
  pub readonly forfeited: Shares,  // These can no longer vest.
}
  claim @unvested + @exercisable + @exercised + @expired + @forfeited == @granted

pub Position is Json

// Makes a position from the running totals. The other two numbers are what those leave over.
pub fn Position.of(
  granted: Shares,
  vested: Shares,
  exercised: Shares,
  expired: Shares,
  forfeited: Shares,
) -> Position {
  proved require exercised + expired <= vested and vested + forfeited <= granted

  Position {
    granted,
    unvested: granted - vested - forfeited,
    exercisable: vested - exercised - expired,
    exercised,
    expired,
    forfeited,
  }
}

pub fn Position.vested(self) -> Shares { @exercisable + @exercised + @expired }

// Shares only move one way: from unvested to forfeited or exercisable, and from exercisable to
// exercised or expired.
pub spec fn Position.can_follow(self, earlier: Position) -> Bool {
  @granted == earlier.granted
    and @vested() >= earlier.vested()
    and @exercised >= earlier.exercised
    and @expired >= earlier.expired
    and @forfeited >= earlier.forfeited
}

// The counts are the same, except that some of the other's expired shares may still be exercisable.
pub spec fn Position.differs_only_by_more_time(self, other: Position) -> Bool {
  @unvested == other.unvested
    and @vested() == other.vested()
    and @exercised == other.exercised
    and @forfeited == other.forfeited
    and @exercisable >= other.exercisable
    and @expired <= other.expired
}
