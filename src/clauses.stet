// The clauses that speed vesting up when the company is sold.
import ./calendar { Months, Period }

pub type Percent = Int where 0 <= it <= 100

// Either a part of the grant's unvested shares vests at once, or its schedules jump ahead.
pub type SpeedUp = percent(Percent) | months(Months)

// What a clause gives when it fires, or the board with an acceleration.
pub data Boost { vests: SpeedUp, waives_conditions: Bool }

// Fires at the first sale after the grant is made, if the employee is still in service. A clause
// only makes up for service, so a tranche goes on waiting for its milestone unless that's waived.
pub data SingleTrigger { vests: SpeedUp, waives_conditions: Bool = false }

internal fn SingleTrigger.boost(self) -> Boost {
  claim result.vests == @vests and result.waives_conditions == @waives_conditions

  Boost { vests: @vests, waives_conditions: @waives_conditions }
}

// Fires when there's both a sale and a dismissal without cause, and whichever comes second falls
// within the window that is counted from the first.
pub data DoubleTrigger {
  vests: SpeedUp,
  waives_conditions: Bool = false,
  after_sale: Period,
  before_sale: Period? = none,  // Without this, a dismissal before the sale doesn't count.
}

internal fn DoubleTrigger.boost(self) -> Boost {
  claim result.vests == @vests and result.waives_conditions == @waives_conditions

  Boost { vests: @vests, waives_conditions: @waives_conditions }
}
