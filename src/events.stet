// What can happen to a grant.
import json { Json }
import time { Date }
import ./calendar { Day }
import ./clauses { Boost, SpeedUp }
import ./terms { Name, Reason, SomeShares }

pub type Event =
  | leave(Leave)
  | milestone(Milestone)
  | sale(Sale)
  | acceleration(Acceleration)
  | departure(Departure)
  | extension(Extension)
  | cancellation(Cancellation)
  | exercise(Exercise)

pub Event is Json { tag = :member("type") }

// An unpaid leave from `date` to `through`, including both. Without `through`, it's still going on.
pub data Leave { date: Date, employee: Name, through: Date? = none }
  where date <= (through else date), "ends before it begins"

pub spec fn Leave.last_day(self) -> Day {
  if @through is some(last) { last.day_number() } else { calendar.last_day }
}

// A milestone counts for every grant that names it.
pub data Milestone { date: Date, name: Name }

pub data Sale { date: Date }

// The board vests what a clause on these terms would by firing on `date`.
pub data Acceleration { date: Date, grant: Name, vests: SpeedUp, waives_conditions: Bool = false }

internal fn Acceleration.boost(self) -> Boost {
  claim result.vests == @vests and result.waives_conditions == @waives_conditions

  Boost { vests: @vests, waives_conditions: @waives_conditions }
}

// The date is the last day of service, or the day on which someone died after leaving.
pub data Departure { date: Date, employee: Name, reason: Reason }

// The board gives someone who has left until the end of `through` to buy.
pub data Extension { date: Date, grant: Name, through: Date }

// The board ends a grant's vesting. With `includes_vested`, the date is also the last day to buy.
pub data Cancellation { date: Date, grant: Name, includes_vested: Bool = false }

pub data Exercise { date: Date, grant: Name, shares: SomeShares }

pub fn Event.day(self) -> Day {
  date = match self {
    :leave(leave) => leave.date
    :milestone(milestone) => milestone.date
    :sale(sale) => sale.date
    :acceleration(acceleration) => acceleration.date
    :departure(departure) => departure.date
    :extension(extension) => extension.date
    :cancellation(cancellation) => cancellation.date
    :exercise(exercise) => exercise.date
  }

  date.day_number()
}

pub spec fn Event.shares_bought(self) -> Int {
  if self is :exercise(exercise) { exercise.shares } else { 0 }
}

// Events of one day take effect in this order, however the administrator lists them. It gives an
// employee the benefit of all that happens on their last day.
pub table rank_in_day(event: Event) -> Int {
  :leave(_)        => 0
  :milestone(_)    => 1
  :sale(_)         => 2
  :acceleration(_) => 3
  :departure(_)    => 4
  :extension(_)    => 5
  :cancellation(_) => 6
  :exercise(_)     => 7
}

pub spec fn Event.is_no_later_than(self, other: Event) -> Bool {
  (@day(), rank_in_day(self)) <= (other.day(), rank_in_day(other))
}
