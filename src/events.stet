// What can happen to a grant.
import json { Json }
import time { Date }
import ./calendar { Day }
import ./terms { Name, SomeShares }

pub type Event = exercise(Exercise)
pub Event is Json { tag = :member("type") }

pub data Exercise { date: Date, grant: Name, shares: SomeShares }

pub fn Event.day(self) -> Day {
  date = match self {
    :exercise(exercise) => exercise.date
  }

  date.day_number()
}
