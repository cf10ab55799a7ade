// Values that the tests of several modules start from.
import time { Date }
import ./calendar { Day }
import ./clauses { SpeedUp }
import ./events {
  Acceleration, Cancellation, Departure, Event, Exercise, Extension, Leave, Milestone, Sale,
}
import ./position { Position }
import ./terms { Condition, Grant, Reason, Tranche }

pub fn date(text: Str) -> Date { Date.parse(text) else panic("a test's date is valid") }

pub fn day(text: Str) -> Day { date(text).day_number() }

// 4,800 shares that vest monthly over four years, with a one-year cliff.
pub fn usual_grant() -> Grant {
  Grant {
    id: "G1",
    employee: "Ann",
    shares: 4800,
    granted: date("2024-01-15"),
    expires: date("2034-01-14"),
    tranches: [Tranche { shares: 4800, months: 48, cliff: 12 }],
  }
}

// The usual grant, with another id, employee or date.
pub fn grant_of(id: Str, employee: Str = "Ann", granted: Str = "2024-01-15") -> Grant {
  Grant { ..usual_grant(), id, employee, granted: date(granted) }
}

// The usual grant, and 1,200 more shares that also need a launch by the end of 2025.
pub fn launch_grant() -> Grant {
  condition = Condition { milestone: "launch", deadline: date("2025-12-31") }
  var grant = Grant { ..usual_grant(), shares: 6000 }
  grant.tranches.push(Tranche { shares: 1200, months: 48, cliff: 12, condition })
  grant
}

pub fn leave(from: Str, through: Str?, employee: Str = "Ann") -> Event {
  :leave(Leave { date: date(from), employee, through: through.map(text => date(text)) })
}

pub fn milestone(on: Str, name: Str = "launch") -> Event {
  :milestone(Milestone { date: date(on), name })
}

pub fn sale(on: Str) -> Event { :sale(Sale { date: date(on) }) }

pub fn acceleration(
  on: Str,
  vests: SpeedUp,
  waives_conditions: Bool = false,
  grant: Str = "G1",
) -> Event {
  :acceleration(Acceleration { date: date(on), grant, vests, waives_conditions })
}

pub fn departure(on: Str, reason: Reason, employee: Str = "Ann") -> Event {
  :departure(Departure { date: date(on), employee, reason })
}

pub fn extension(on: Str, through: Str, grant: Str = "G1") -> Event {
  :extension(Extension { date: date(on), grant, through: date(through) })
}

pub fn cancellation(on: Str, includes_vested: Bool = false, grant: Str = "G1") -> Event {
  :cancellation(Cancellation { date: date(on), grant, includes_vested })
}

pub fn exercise(on: Str, shares: Int, grant: Str = "G1") -> Event {
  :exercise(Exercise { date: date(on), grant, shares })
}

// Lists the unvested, exercisable, exercised, expired and forfeited shares.
pub fn counts(position: Position) -> List<Int> {
  [
    position.unvested,
    position.exercisable,
    position.exercised,
    position.expired,
    position.forfeited,
  ]
}

// This leaves 2,000 shares of the usual grant to buy through 2025-12-29.
pub fn resignation() -> Event { departure("2025-09-30", :resigned) }

pub fn death(on: Str = "2025-11-01") -> Event { departure(on, :died) }
