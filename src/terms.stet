// What a grant promises, as the administrator supplies it.
import json { Json }
import time { Date }
import ./calendar { Day, Months, Period }
import ./clauses { DoubleTrigger, SingleTrigger }

// Names are matched exactly, so a space that nobody can see would make a name someone else's.
pub type Name = Text
  where not it.is_blank(), "can't be blank",
    not has_space_at_an_end(it), "can't begin or end with white space"

pub type Shares = Int where it >= 0
pub type SomeShares = Int where it >= 1
pub type Interval = Months where it >= 1

// White space is whatever `is_blank` says, which is more than `trim` or `unicode.trim` removes.
fn has_space_at_an_end(text: Str) -> Bool {
  var before_last = text
  if before_last.next_back() is none { return false }
  text.first_chars(1).is_blank() or text[before_last.size..].is_blank()
}

pub data Grant {
  id: Name,
  employee: Name,
  shares: SomeShares,
  granted: Date,
  vesting_start: Date? = none,  // Service counts from `granted` unless this says otherwise.
  expires: Date,                // This is the last day on which a share can vest or be bought.
  tranches: List<Tranche>,
  windows: Windows = Windows {},
  single_trigger: SingleTrigger? = none,
  double_trigger: DoubleTrigger? = none,
} where granted <= expires, "expires before it's granted"

pub Grant is Json

pub fn Grant.service_start(self) -> Date { @vesting_start else @granted }

// The employee was in the job by this day.
pub fn Grant.first_day(self) -> Day { min(@granted, @service_start()).day_number() }

pub spec fn Grant.is_in_term(self, day: Day) -> Bool {
  @granted.day_number() <= day <= @expires.day_number()
}

// A purchase window never outlasts the grant.
pub fn Grant.last_day_to_buy(self, reason: Reason, from: Day) -> Day {
  min(@windows.after(reason).end(from), @expires.day_number())
}

// Why an employee left. `dismissed` means without cause.
pub type Reason = resigned | dismissed | dismissed_for_cause | disabled | died

// How long vested shares can still be bought after a departure, for each reason.
pub data Windows {
  resigned: Period = :days(90),
  dismissed: Period = :days(90),
  dismissed_for_cause: Period = :days(0),
  disabled: Period = :months(12),
  died: Period = :months(12),
}

pub fn Windows.after(self, reason: Reason) -> Period {
  match reason {
    :resigned => @resigned
    :dismissed => @dismissed
    :dismissed_for_cause => @dismissed_for_cause
    :disabled => @disabled
    :died => @died
  }
}

// A part of a grant with a schedule of its own. It vests evenly over `months` of service, in an
// installment `every` so many months. Installments that fall due before the `cliff` wait for it.
pub data Tranche {
  shares: SomeShares,
  months: Months,
  every: Interval = 1,
  cliff: Months = 0,
  condition: Condition? = none,
}

// A performance condition: the tranche can't vest until the milestone is reached, and is forfeited
// if that hasn't happened by the end of the `deadline`.
pub data Condition { milestone: Name, deadline: Date? = none }

pub fn Tranche.needs(self, milestone: Str) -> Bool {
  @condition is some(condition) and condition.milestone == milestone
}

pub fn Tranche.deadline(self) -> Day { @condition?.deadline?.day_number() else calendar.last_day }

// Returns how many shares the schedule has released after this many whole months of service.
// It's the running total that is rounded down, so fractions of a share aren't lost along the way.
pub fn Tranche.scheduled(self, served: Size) -> Shares {
  claim result <= @shares
  claim if served < @cliff { result == 0 }
  claim if served >= max(@cliff, @months) { result == @shares }

  // On the day of an installment, the employee is less than one share behind their exact part.
  claim if @cliff <= served < @months and served % @every == 0 {
    result * @months <= @shares * served < (result + 1) * @months
  }

  // Between installments, they stay where the last one left them.
  claim if @cliff <= served < @months {
    due = @shares * (served / @every * @every)
    result * @months <= due < (result + 1) * @months
  }

  if served < @cliff { return 0 }
  if served >= @months { return @shares }
  last_installment = served - served % @every
  @shares.mul_div(last_installment, @months, :floor) else never
}

pub proof fn schedule_never_goes_back(tranche: Tranche, earlier: Size, later: Size) {
  require earlier <= later
  claim tranche.scheduled(earlier) <= tranche.scheduled(later)
}
