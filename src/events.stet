// What can happen to a grant.
import json { Json }
import time { Date }
import ./calendar { Day }
import ./terms { Name, SomeShares }

pub type Event = leave(Leave) | exercise(Exercise)
pub Event is Json { tag = :member("type") }

// An unpaid leave from `date` to `through`, including both. Without `through`, it's still going on.
pub data Leave { date: Date, employee: Name, through: Date? = none }
  where date <= (through else date), "ends before it begins"

pub data Exercise { date: Date, grant: Name, shares: SomeShares }

pub fn Event.day(self) -> Day {
  date = match self {
    :leave(leave) => leave.date
    :exercise(exercise) => exercise.date
  }

  date.day_number()
}
