// The board's decisions, as a caller of the library sees them.
import time { Date }
import ./clauses { SingleTrigger }
import ./events { Event }
import ./samples { acceleration, counts, date, departure, leave, sale, usual_grant }
import ./terms { Condition, Grant, Tranche }
import ../vesting { Ledger }

fn ledger_of(events: [Event], grant: Grant = usual_grant()) -> Ledger {
  Ledger { grants: [grant], events: copy events }
}

// Lists a grant's unvested, exercisable, exercised, expired and forfeited shares.
fn on(ledger: Ledger, text: Str, at: Size = 0) -> List<Int> {
  counts(ledger.statement(date(text)).standings[at].position)
}

fn next_change(ledger: Ledger, text: Str, at: Size = 0) -> Date? {
  ledger.statement(date(text)).standings[at].next_change
}

fn refusal(ledger: Ledger) -> Text {
  _ = ledger.statement(date("2025-01-01")) catch refused { return "{refused}" }
  "none"
}

fn half_at_a_sale() -> Grant {
  Grant { ..usual_grant(), single_trigger: SingleTrigger { vests: :percent(50) } }
}

test "each acceleration works on what is then unvested, even on leave, and a clause still fires" {
  events: List<Event> = [
    acceleration("2024-07-01", :percent(25)),
    leave("2025-02-01", "2025-03-02"),
    acceleration("2025-02-10", :months(3)),
    sale("2025-06-01"),
  ]
  ledger = ledger_of(events, half_at_a_sale())
  expect on(ledger, "2024-06-30") == [4800, 0, 0, 0, 0]
  expect next_change(ledger, "2024-06-30") == date("2024-07-01")
  expect on(ledger, "2024-07-01") == [3600, 1200, 0, 0, 0]
  expect on(ledger, "2025-01-15") == [2400, 2400, 0, 0, 0]
  expect on(ledger, "2025-02-10") == [2100, 2700, 0, 0, 0]
  expect next_change(ledger, "2025-02-10") == date("2025-03-17")
  expect on(ledger, "2025-05-31") == [1800, 3000, 0, 0, 0]
  expect on(ledger, "2025-06-01") == [900, 3900, 0, 0, 0]
  expect next_change(ledger, "2025-06-01") == date("2025-06-14")
}

test "an accelerated tranche still needs its milestone, unless that's waived in time" {
  plain = Tranche { shares: 1001, months: 0, cliff: 24 }
  condition = Condition { milestone: "launch", deadline: date("2024-12-31") }
  grant = Grant { ..usual_grant(), shares: 2002, tranches: [plain, Tranche { ..plain, condition }] }

  kept = ledger_of([acceleration("2024-06-01", :percent(50))], grant)
  expect on(kept, "2024-06-01") == [1502, 500, 0, 0, 0]
  expect on(kept, "2025-01-01") == [501, 500, 0, 0, 1001]

  waived = ledger_of([acceleration("2024-06-01", :percent(50), waives_conditions: true)], grant)
  expect on(waived, each("2024-06-01", "2025-01-01")) == [1001, 1001, 0, 0, 0]

  late = ledger_of([acceleration("2025-01-01", :percent(50), waives_conditions: true)], grant)
  expect on(late, "2025-01-01") == [501, 500, 0, 0, 1001]
}

test "an acceleration comes after its day's sale and before its departure, however they're listed" {
  // Of the 3,200 unvested shares, the sale vests half, and six more months vest 600.
  var events: List<Event> = [acceleration("2025-06-01", :months(6))]
  events.insert(each(0..2), sale("2025-06-01"))
  events.insert(each(0..3), departure("2025-06-01", :resigned))
  expect on(ledger_of(events, half_at_a_sale()), "2025-06-01") == [0, 3800, 0, 0, 1000]
}

test "an acceleration is refused after the departure, or beside another" {
  late = acceleration(each("2025-10-01", "2034-01-15"), :months(6))
  expect refusal(ledger_of([late, departure("2025-09-30", :dismissed)]))
    == `events[0], grant "G1": the employee had left: `
      + "date the acceleration on the last day of service, 2025-09-30"

  twice = [acceleration("2025-06-15", :months(6)), acceleration("2025-06-15", :percent(0))]
  expect refusal(ledger_of(twice))
    == `events[1], grant "G1": the grant has another acceleration on that date`
}

test "an acceleration needs a known grant, and a date in its term" {
  expect refusal(ledger_of([acceleration("2025-06-15", :months(6), grant: "Z-9")]))
    == "events[0]: no grant has that id"
  expect refusal(ledger_of([acceleration("2024-01-14", :months(6))]))
    == `events[0], grant "G1": the grant wasn't made until 2024-01-15`
  expect refusal(ledger_of([acceleration("2034-01-15", :months(6))]))
    == `events[0], grant "G1": the grant's last day was 2034-01-14`
  expect refusal(ledger_of([acceleration(each("2024-01-15", "2034-01-14"), :months(6))])) == "none"
}
