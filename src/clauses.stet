// The clauses that speed vesting up when the company is sold.
import ./calendar { Months }

pub type Percent = Int where 0 <= it <= 100

// Either a part of each tranche's unvested shares vests at once, or its schedule jumps ahead.
pub type SpeedUp = percent(Percent) | months(Months)

// Fires at the first sale after the grant is made, if the employee is still in service. A clause
// only makes up for service, so a tranche goes on waiting for its milestone unless that's waived.
pub data SingleTrigger { vests: SpeedUp, waives_conditions: Bool = false }
