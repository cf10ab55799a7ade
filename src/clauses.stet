// The clauses that speed vesting up when the company is sold.
import ./calendar { Day, Months, Period }

pub type Percent = Int where 0 <= it <= 100

// Either a part of each tranche's unvested shares vests at once, or its schedule jumps ahead.
pub type SpeedUp = percent(Percent) | months(Months)

// Fires at the first sale after the grant is made, if the employee is still in service. A clause
// only makes up for service, so a tranche goes on waiting for its milestone unless that's waived.
pub data SingleTrigger { vests: SpeedUp, waives_conditions: Bool = false }

// Fires when a dismissal without cause follows a sale, within the window that the sale opens.
pub data DoubleTrigger { vests: SpeedUp, waives_conditions: Bool = false, after_sale: Period }

pub fn DoubleTrigger.covers(self, sale: Day, dismissal: Day) -> Bool {
  sale <= dismissal <= @after_sale.end(sale)
}
