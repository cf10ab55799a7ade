// The board's decisions, as a caller of the library sees them.
import ../clauses { DoubleTrigger, SingleTrigger }
import ../events { Event }
import ../ledgers { ledger_of, next_change, on, refusal }
import ../samples {
  acceleration, cancellation, date, departure, exercise, extension, grant_of, launch_grant, leave,
  milestone, sale, usual_grant,
}
import ../terms { Condition, Grant, Tranche }
import ../../vesting { Ledger, Refused }

fn half_at_a_sale() -> Grant {
  Grant { ..usual_grant(), single_trigger: SingleTrigger { vests: :percent(50) } }
}

test "each acceleration works on what is then unvested, even on leave, and a clause still fires" {
  events: List<Event> = [
    acceleration("2024-07-01", :percent(25)),
    leave("2025-02-01", "2025-03-02"),
    acceleration("2025-02-10", :months(3)),
    sale("2025-06-01"),
  ]
  ledger = ledger_of(events, half_at_a_sale())
  expect on(ledger, "2024-06-30") == [4800, 0, 0, 0, 0]
  expect next_change(ledger, "2024-06-30") == date("2024-07-01")
  expect on(ledger, "2024-07-01") == [3600, 1200, 0, 0, 0]
  expect on(ledger, "2025-01-15") == [2400, 2400, 0, 0, 0]
  expect on(ledger, "2025-02-10") == [2100, 2700, 0, 0, 0]
  expect next_change(ledger, "2025-02-10") == date("2025-03-17")
  expect on(ledger, "2025-05-31") == [1800, 3000, 0, 0, 0]
  expect on(ledger, "2025-06-01") == [900, 3900, 0, 0, 0]
  expect next_change(ledger, "2025-06-01") == date("2025-06-14")
}

test "an accelerated tranche still needs its milestone, unless that's waived in time" {
  plain = Tranche { shares: 1001, months: 0, cliff: 24 }
  condition = Condition { milestone: "launch", deadline: date("2024-12-31") }
  grant = Grant { ..usual_grant(), shares: 2002, tranches: [plain, Tranche { ..plain, condition }] }

  kept = ledger_of([acceleration("2024-06-01", :percent(50))], grant)
  expect on(kept, "2024-06-01") == [1502, 500, 0, 0, 0]
  expect on(kept, "2025-01-01") == [501, 500, 0, 0, 1001]

  waived = ledger_of([acceleration("2024-06-01", :percent(50), waives_conditions: true)], grant)
  expect on(waived, each("2024-06-01", "2025-01-01")) == [1001, 1001, 0, 0, 0]

  late = ledger_of([acceleration("2025-01-01", :percent(50), waives_conditions: true)], grant)
  expect on(late, "2025-01-01") == [501, 500, 0, 0, 1001]
}

test "an acceleration comes after its day's sale and before its departure, however they're listed" {
  // Of the 3,200 unvested shares, the sale vests half, and six more months vest 600.
  var events: List<Event> = [acceleration("2025-06-01", :months(6))]
  events.insert(each(0..2), sale("2025-06-01"))
  events.insert(each(0..3), departure("2025-06-01", :resigned))
  expect on(ledger_of(events, half_at_a_sale()), "2025-06-01") == [0, 3800, 0, 0, 1000]
}

test "an acceleration can leave fewer shares, since a later percentage is of what's unvested" {
  var ledger = ledger_of([sale("2025-01-01"), departure("2025-02-20", :resigned)], half_at_a_sale())
  expect on(ledger, "2025-02-20") == [0, 3700, 0, 0, 1100]

  ledger.events.push(acceleration("2024-12-20", :months(1)))
  expect on(ledger, "2025-02-20") == [0, 3200, 0, 0, 1600]
}

test "an acceleration is refused after the departure, or beside another" {
  late = acceleration(each("2025-10-01", "2034-01-15"), :months(6))
  expect refusal(ledger_of([late, departure("2025-09-30", :dismissed)]))
    == `events[0], grant "G1": the employee had left: `
      + "date the acceleration on the last day of service, 2025-09-30"

  twice = [acceleration("2025-06-15", :months(6)), acceleration("2025-06-15", :percent(0))]
  expect refusal(ledger_of(twice))
    == `events[1], grant "G1": the grant has another acceleration on that date`
}

test "an acceleration needs a known grant, and a date in its term" {
  expect refusal(ledger_of([acceleration("2025-06-15", :months(6), grant: "Z-9")]))
    == "events[0]: no grant has that id"
  expect refusal(ledger_of([acceleration("2024-01-14", :months(6))]))
    == `events[0], grant "G1": the grant wasn't made until 2024-01-15`
  expect refusal(ledger_of([acceleration("2034-01-15", :months(6))]))
    == `events[0], grant "G1": the grant's last day was 2034-01-14`
  expect refusal(ledger_of([acceleration(each("2024-01-15", "2034-01-14"), :months(6))])) == "none"
}

test "a severance gives one grant more shares and more time, and leaves the past alone" {
  ledger = Ledger {
    grants: [usual_grant(), grant_of("G2")],
    events: [
      extension("2025-09-30", "2026-09-30"),
      departure("2025-09-30", :dismissed),
      acceleration("2025-09-30", :months(6)),
      exercise("2026-06-01", 2000),
    ],
  }

  for at in 0..2 {
    expect on(ledger, "2024-12-31", at) == [4800, 0, 0, 0, 0]
    expect on(ledger, "2025-09-29", at) == [2800, 2000, 0, 0, 0]
  }

  expect on(ledger, "2025-09-30") == [0, 2600, 0, 0, 2200]
  expect next_change(ledger, "2025-09-30") == date("2026-06-01")
  expect on(ledger, "2025-09-30", 1) == [0, 2000, 0, 0, 2800]
  expect next_change(ledger, "2025-09-30", 1) == date("2025-12-30")
  expect on(ledger, "2026-09-30") == [0, 600, 2000, 0, 2200]
  expect on(ledger, "2026-10-01") == [0, 0, 2000, 600, 2200]
}

// Ann's window lasts through 2025-12-29.
fn resigned_with(decision: Event) -> Ledger {
  ledger_of([decision, departure("2025-09-30", :resigned)])
}

test "an extension ends with the grant, and never shortens a window" {
  long = resigned_with(extension("2025-12-29", "2040-01-01"))
  expect on(long, "2025-12-29") == [0, 2000, 0, 0, 2800]
  expect next_change(long, "2025-12-29") == date("2034-01-15")

  short = resigned_with(extension("2025-10-01", each("2025-10-31", "2025-10-01")))
  expect next_change(short, "2025-10-01") == date("2025-12-30")
}

test "an extension needs a departure, an open window and a day that isn't past" {
  expect refusal(resigned_with(extension(each("2025-12-30", "2034-01-15"), "2026-09-30")))
    == `events[0], grant "G1": the last day to exercise was 2025-12-29`
  expect refusal(resigned_with(extension("2025-09-29", "2026-09-30")))
    == `events[0], grant "G1": the employee hadn't left by that date, `
      + "so there's no window to extend"
  expect refusal(resigned_with(extension("2025-10-15", "2025-10-14")))
    == "events[0], grant \"G1\": the extension's `through` is before its date"
  expect refusal(resigned_with(extension("2024-01-14", "2026-09-30")))
    == `events[0], grant "G1": the grant wasn't made until 2024-01-15`
  expect refusal(resigned_with(extension("2025-10-15", "2026-09-30", "Z-9")))
    == "events[0]: no grant has that id"
}

test "leaving an earlier job doesn't let a new job's grant be extended" {
  ledger = Ledger {
    grants: [usual_grant(), grant_of("G2", granted: "2025-10-01")],
    events: [departure("2025-09-30", :resigned), extension("2025-10-15", "2026-09-30", "G2")],
  }

  expect ledger.statement(date("2025-01-01")) fails Refused { reason: :extended_before_leaving, .. }
}

fn all_at_both_triggers() -> Grant {
  clause = DoubleTrigger { vests: :percent(100), after_sale: :months(12), before_sale: :months(6) }
  Grant { ..usual_grant(), double_trigger: clause }
}

fn dismissed_before_a_sale(decision: Event, sold: Str = "2026-02-01") -> Ledger {
  ledger_of([decision, departure("2025-09-30", :dismissed), sale(sold)], all_at_both_triggers())
}

test "an extension lengthens the open windows, and one that a later sale opens" {
  second = dismissed_before_a_sale(extension("2026-03-01", "2026-12-31"))
  expect on(second, "2026-12-31") == [0, 2800, 0, 2000, 0]

  both = dismissed_before_a_sale(extension("2025-10-15", "2026-12-31"))
  expect on(both, "2026-02-01") == [0, 4800, 0, 0, 0]
  expect next_change(both, "2026-02-01") == date("2027-01-01")

  first = dismissed_before_a_sale(extension("2025-10-15", "2026-02-28"))
  expect on(first, "2026-03-01") == [0, 2800, 0, 2000, 0]
  expect next_change(first, "2026-03-01") == date("2026-05-03")

  overlapping = dismissed_before_a_sale(extension("2025-12-29", "2026-12-31"), sold: "2025-11-01")
  expect next_change(overlapping, "2025-11-01") == date("2027-01-01")
}

test "an extension doesn't wait longer for a sale, or bridge the gap before one" {
  too_late = dismissed_before_a_sale(extension("2025-10-15", "2026-12-31"), sold: "2026-03-31")
  expect on(too_late, "2026-03-31") == [0, 2000, 0, 0, 2800]
  expect refusal(dismissed_before_a_sale(extension("2026-01-15", "2026-12-31")))
    == `events[0], grant "G1": the last day to exercise was 2025-12-29`
}

test "a cancellation forfeits what isn't due that day, and a later departure opens its window" {
  events = [cancellation("2025-06-15"), sale("2025-08-01"), departure("2025-09-30", :dismissed)]
  ledger = ledger_of(events, all_at_both_triggers())
  expect next_change(ledger, "2025-06-14") == date("2025-06-15")
  for text in ["2025-06-15", "2025-09-30"] {
    expect on(ledger, text) == [0, 1700, 0, 0, 3100]
    expect next_change(ledger, text) == date("2025-12-30")
  }
}

test "a cancellation forfeits the shares that were kept in case of a sale" {
  ledger = dismissed_before_a_sale(cancellation("2025-10-15"))
  expect on(ledger, "2025-10-14") == [2800, 2000, 0, 0, 0]
  expect on(ledger, "2025-10-15") == [0, 2000, 0, 0, 2800]
  expect on(ledger, "2026-02-01") == [0, 0, 0, 2000, 2800]
  expect next_change(ledger, "2026-02-01") is none
}

test "after a cancellation, no milestone counts and no single trigger fires" {
  grant = Grant { ..launch_grant(), single_trigger: half_at_a_sale().single_trigger }
  later = each(milestone("2025-06-16"), sale("2025-06-16"), leave("2025-06-16", none))
  expect on(ledger_of([cancellation("2025-06-15"), later], grant), "2030-01-01")
    == [0, 1700, 0, 0, 4300]
  expect on(ledger_of([cancellation("2025-06-15"), milestone("2025-06-15")], grant), "2030-01-01")
    == [0, 2125, 0, 0, 3875]
}

fn cancelled_at_closing(more: List<Event>) -> Ledger {
  events: List<Event> = [
    cancellation("2025-06-01", includes_vested: true),
    exercise("2025-06-01", 3000),
    sale("2025-06-01"),
    departure("2025-06-10", :resigned),
  ]
  ledger_of(events + more, half_at_a_sale())
}

test "a cancellation that includes vested shares is the last day to buy, whatever follows" {
  ledger = cancelled_at_closing([])
  expect on(ledger, "2025-06-01") == [0, 200, 3000, 0, 1600]
  for text in ["2025-06-02", "2025-06-10"] {
    expect on(ledger, text) == [0, 0, 3000, 200, 1600]
    expect next_change(ledger, text) is none
  }

  later = each(exercise("2025-06-11", 1), extension("2025-06-10", "2026-01-01"))
  expect refusal(cancelled_at_closing([later]))
    == `events[4], grant "G1": the last day to exercise was 2025-06-01`
}

test "a cancellation comes after its day's other decisions and departure, however they're listed" {
  var events: List<Event> = [cancellation("2025-09-30", includes_vested: true)]
  events.insert(each(0..2), extension("2025-09-30", "2026-09-30"))
  events.insert(each(0..3), departure("2025-09-30", :dismissed))
  events.insert(each(0..4), acceleration("2025-09-30", :months(6)))
  expect on(ledger_of(events), "2025-09-30") == [0, 2600, 0, 0, 2200]
  expect on(ledger_of(events), "2025-10-01") == [0, 0, 0, 2600, 2200]
}

test "a second cancellation can take the vested shares, from both windows" {
  var ledger = dismissed_before_a_sale(cancellation("2025-11-02"), sold: "2025-11-01")
  ledger.events.push(cancellation("2025-11-10", includes_vested: true))
  expect on(ledger, "2025-11-10") == [0, 4800, 0, 0, 0]
  expect on(ledger, "2025-11-11") == [0, 0, 0, 4800, 0]
}

test "a cancellation that finds nothing to cancel changes no count" {
  vested = ledger_of([cancellation("2030-01-01")])
  expect on(vested, "2030-01-01") == [0, 4800, 0, 0, 0]
  expect next_change(vested, "2029-01-01") == date("2034-01-15")

  expired = resigned_with(cancellation("2026-06-01", includes_vested: each(false, true)))
  expect on(expired, "2025-12-30") == [0, 0, 0, 2000, 2800]
  expect next_change(expired, "2025-12-30") is none
}

test "an acceleration is refused after a cancellation" {
  expect refusal(ledger_of([acceleration("2025-06-16", :months(6)), cancellation("2025-06-15")]))
    == `events[0], grant "G1": the grant was cancelled on 2025-06-15`
}

test "a cancellation needs a known grant, and a date in its term" {
  expect refusal(ledger_of([cancellation("2025-06-15", grant: "Z-9")]))
    == "events[0]: no grant has that id"
  expect refusal(ledger_of([cancellation("2024-01-14")]))
    == `events[0], grant "G1": the grant wasn't made until 2024-01-15`
  expect refusal(ledger_of([cancellation("2034-01-15")]))
    == `events[0], grant "G1": the grant's last day was 2034-01-14`
  expect on(ledger_of([cancellation("2024-01-15")]), "2024-01-15") == [0, 0, 0, 0, 4800]
  expect on(ledger_of([cancellation("2034-01-14", true)]), "2034-01-14") == [0, 4800, 0, 0, 0]
}
