import ./src/ledgers { all_on, ann_and_bob, full_ledger, ledger_of, reading_error, refusal }
import ./src/samples {
  acceleration, cancellation, date, departure, exercise, extension, grant_of, launch_grant, leave,
  milestone, sale, usual_grant,
}

test "events reach their own grants, in date order, up to the statement's date" {
  ledger = ann_and_bob([
    exercise("2025-07-01", 500),
    exercise("2025-06-01", 100, "G2"),
    exercise("2025-01-15", 1200),
  ])
  expect all_on(ledger, "2025-06-30") == [[3100, 500, 1200, 0, 0], [3600, 1100, 100, 0, 0]]
  expect all_on(ledger, "2025-07-01") == [[3100, 0, 1700, 0, 0], [3500, 1200, 100, 0, 0]]
}

test "a purchase that's listed twice counts twice" {
  small = exercise("2025-06-01", 600, "A-1")
  expect all_on(ledger_of([small, small], grant_of("A-1")), "2025-06-01")
    == [[3200, 400, 1200, 0, 0]]

  large = exercise("2025-06-01", 1000, "A-1")
  expect refusal(ledger_of([large, large], grant_of("A-1")))
    == `events[1], grant "A-1": only 600 shares can be exercised on that date`
}

test "a grant appears on its date, and that is a change" {
  statement = ann_and_bob([]).statement(date("2024-05-31"))
  expect statement.standings.map(standing => standing.grant) == ["G1"]
  expect statement.next_change == date("2024-06-01")
  expect ann_and_bob([]).statement(date("2024-06-01")).next_change == date("2025-01-15")
}

test "an event that is already recorded can be the next change" {
  ledger = ann_and_bob([exercise("2025-01-20", 1), exercise("2025-01-25", 1)])
  expect ledger.statement(date("2025-01-15")).next_change == date("2025-01-20")
  expect ledger.statement(date("2025-01-14")).next_change == date("2025-01-15")
}

test "a recorded leave puts off the next change of that employee's grants alone" {
  statement = ann_and_bob([leave("2024-12-01", "2024-12-31")]).statement(date("2024-06-01"))
  expect statement.standings[0].next_change == date("2025-02-15")
  expect statement.standings[1].next_change == date("2025-06-01")
  expect refusal(ann_and_bob([leave("2024-12-01", none, "Cy")]))
    == "events[0]: that employee has no grant by that date"
}

test "an early deadline, and a cliff or an interval past the schedule's end, are taken as written" {
  condition = Condition { milestone: "launch", deadline: date("2023-12-31") }
  tranches: List<Tranche> = [
    Tranche { shares: 800, months: 12, condition },
    Tranche { shares: 1000, months: 12, every: 18 },
    Tranche { shares: 3000, months: 12, cliff: 24 },
  ]
  ledger = Ledger { grants: [Grant { ..usual_grant(), tranches }] }
  expect all_on(ledger, each("2024-01-15", "2025-01-14")) == [[4000, 0, 0, 0, 800]]
  expect all_on(ledger, each("2025-01-15", "2026-01-14")) == [[3000, 1000, 0, 0, 800]]
  expect all_on(ledger, "2026-01-15") == [[0, 4000, 0, 0, 800]]
}

test "a milestone on the last day of service counts, however the events are listed" {
  events: List<Event> = [
    exercise("2025-02-01", 1500),
    departure("2025-02-01", :dismissed_for_cause),
    milestone("2025-02-01"),
  ]
  expect all_on(ledger_of(events, launch_grant()), "2025-02-01") == [[0, 0, 1500, 0, 4500]]
}

test "a leave, a sale and a purchase on the last day of service count too" {
  clause = DoubleTrigger { vests: :percent(50), after_sale: :days(0) }
  var events: List<Event> = [departure("2025-02-01", :dismissed)]
  events.insert(each(0..2), leave("2025-02-01", none))
  events.insert(each(0..3), sale("2025-02-01"))
  events.insert(each(0..4), exercise("2025-02-01", 3000))
  ledger = ledger_of(events, Grant { ..usual_grant(), double_trigger: clause })
  expect all_on(ledger, "2025-02-01") == [[0, 0, 3000, 0, 1800]]
}

test "a milestone counts for a grant that is made long after it" {
  tranche = Tranche { shares: 4800, months: 0, condition: Condition { milestone: "launch" } }
  grant = Grant { ..usual_grant(), granted: date("2026-01-15"), tranches: [tranche] }
  expect all_on(ledger_of([milestone("2024-06-01")], grant), "2026-01-15") == [[0, 4800, 0, 0, 0]]
}

test "a milestone that no grant names is refused" {
  expect refusal(ledger_of([milestone("2025-02-01", "lunch")], launch_grant()))
    == "events[0]: no grant has a condition with that milestone"
}

test "an empty ledger never changes" {
  expect Ledger { grants: [] }.statement(date("2025-01-01")).next_change is none
}

test "a refusal says where the mistake is, even after the statement's date" {
  expect refusal(ann_and_bob([exercise("2025-02-01", 1), exercise("2025-01-15", 1200)]))
    == `events[0], grant "G1": only 0 shares can be exercised on that date`
  expect refusal(ann_and_bob([exercise("2025-02-01", 1, "G3")]))
    == "events[0]: no grant has that id"
  expect refusal(Ledger { grants: [usual_grant(), usual_grant()] })
    == `grants[1], grant "G1": an earlier grant has the same id`
  expect refusal(Ledger { grants: [Grant { ..usual_grant(), shares: 1 }] })
    == `grants[0], grant "G1": the tranches don't add up to the grant's shares`
}

test "a refusal gives its reason" {
  expect refusal(ann_and_bob([leave("2024-03-07", none), leave("2024-03-01", "2024-03-07")]))
    == `events[0], grant "G1": the leave begins before an earlier one has ended`
  expect refusal(ann_and_bob([exercise("2025-06-14", 1), departure("2025-03-15", :resigned)]))
    == `events[0], grant "G1": the last day to exercise was 2025-06-13`

  grant = Grant { ..usual_grant(), vesting_start: date("2023-01-01") }
  expect refusal(ledger_of([departure("2023-12-01", :resigned)], grant))
    == `events[0], grant "G1": `
      + "the employee left after the vesting start, but before the grant was made"
}

test "a grant can last from the calendar's first day to its last" {
  grant = Grant {
    ..usual_grant(),
    granted: date("0000-01-01"),
    expires: date("9999-12-31"),
    tranches: [Tranche { shares: 4800, months: 120_000, every: 60_000 }],
  }

  ledger = ledger_of([departure("9999-12-31", :died)], grant)
  expect ledger.statement(date("0000-01-01")).next_change == date("5000-01-01")
  expect ledger.statement(date("5000-01-01")).next_change == date("9999-12-31")
  expect all_on(ledger, "9999-12-31") == [[0, 2400, 0, 0, 2400]]
  expect ledger.statement(date("9999-12-31")).next_change is none
}

test "every field of a ledger is read" {
  condition = Condition { milestone: "launch", deadline: date("2025-12-31") }
  grant = Grant {
    ..usual_grant(),
    vesting_start: date("2023-07-01"),
    tranches: [Tranche { shares: 4800, months: 48, every: 3, cliff: 12, condition }],
    windows: Windows {
      resigned: :days(1),
      dismissed: :days(2),
      dismissed_for_cause: :days(3),
      disabled: :months(4),
      died: :months(5),
    },
    single_trigger: SingleTrigger { vests: :months(6), waives_conditions: true },
    double_trigger: DoubleTrigger {
      vests: :percent(50),
      waives_conditions: true,
      after_sale: :months(7),
      before_sale: :days(8),
    },
  }

  ledger = Ledger.from_json(full_ledger)
  expect ledger.grants == [grant]
  expect ledger.events == [
    leave("2024-03-01", "2024-03-07"),
    milestone("2024-04-01"),
    sale("2024-05-01"),
    departure("2024-06-01", :disabled),
    exercise("2024-07-01", 9),
    acceleration("2024-05-15", :percent(10), waives_conditions: true),
    extension("2024-06-15", "2025-06-15"),
    cancellation("2024-08-01", includes_vested: true),
  ]
}

test "a clause waives nothing, and a tranche has no cliff, unless the ledger says so" {
  source =
    full_ledger.replace(`, "waives_conditions": true`, "").replace(`, "every": 3, "cliff": 12`, "")
  grant = Ledger.from_json(source).grants[0]
  expect grant.single_trigger?.waives_conditions == false
  expect grant.double_trigger?.waives_conditions == false
  expect grant.tranches[0].every == 1 and grant.tranches[0].cliff == 0
}

test "a decision waives nothing, and leaves vested shares alone, unless the ledger says so" {
  source =
    full_ledger.replace(`, "waives_conditions": true`, "").replace(`, "includes_vested": true`, "")
  events = Ledger.from_json(source).events
  expect events[5] == acceleration("2024-05-15", :percent(10), waives_conditions: false)
  expect events[7] == cancellation("2024-08-01", includes_vested: false)
}

test "terms and events that make no sense aren't read" {
  expect reading_error("2024-03-07", "2024-02-29") == `"events[0]": ends before it begins`
  expect reading_error("2024-03-07", "2024-03-01") == "none"
  expect reading_error(`"percent": 50`, `"percent": 101`)
    == `"grants[0].double_trigger.vests.percent": must be 0 to 100`
  expect reading_error(`"days": 8`, `"days": -1`)
    == `"grants[0].double_trigger.before_sale.days": must be 0 to 3652425`
  expect reading_error(`"shares": 9`, `"shares": 0`) == `"events[4].shares": must be at least 1`
}
