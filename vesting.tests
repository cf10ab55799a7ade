import ./src/ledgers { all_on, ledger_of, refusal }
import ./src/samples {
  acceleration, cancellation, date, departure, exercise, extension, grant_of, launch_grant, leave,
  milestone, sale, usual_grant,
}

// Ann's grant is dated 2024-01-15, and Bob's 2024-06-01.
fn ann_and_bob(events: [Event]) -> Ledger {
  Ledger { grants: [usual_grant(), grant_of("G2", "Bob", "2024-06-01")], events: copy events }
}

test "events reach their own grants, in date order, up to the statement's date" {
  ledger = ann_and_bob([
    exercise("2025-07-01", 500),
    exercise("2025-06-01", 100, "G2"),
    exercise("2025-01-15", 1200),
  ])
  expect all_on(ledger, "2025-06-30") == [[3100, 500, 1200, 0, 0], [3600, 1100, 100, 0, 0]]
  expect all_on(ledger, "2025-07-01") == [[3100, 0, 1700, 0, 0], [3500, 1200, 100, 0, 0]]
}

test "a grant appears on its date, and that is a change" {
  statement = ann_and_bob([]).statement(date("2024-05-31"))
  expect statement.standings.map(standing => standing.grant) == ["G1"]
  expect statement.next_change == date("2024-06-01")
  expect ann_and_bob([]).statement(date("2024-06-01")).next_change == date("2025-01-15")
}

test "an event that is already recorded can be the next change" {
  ledger = ann_and_bob([exercise("2025-01-20", 1), exercise("2025-01-25", 1)])
  expect ledger.statement(date("2025-01-15")).next_change == date("2025-01-20")
  expect ledger.statement(date("2025-01-14")).next_change == date("2025-01-15")
}

test "a recorded leave puts off the next change of that employee's grants alone" {
  statement = ann_and_bob([leave("2024-12-01", "2024-12-31")]).statement(date("2024-06-01"))
  expect statement.standings[0].next_change == date("2025-02-15")
  expect statement.standings[1].next_change == date("2025-06-01")
  expect refusal(ann_and_bob([leave("2024-12-01", none, "Cy")]))
    == "events[0]: that employee has no grant by that date"
}

test "someone who is hired again starts afresh, and the old grant stays closed" {
  ledger = Ledger {
    grants: [usual_grant(), grant_of("G3", granted: "2026-01-01")],
    events: [
      departure("2027-02-01", :died),
      leave("2025-02-01", none),
      departure("2025-04-01", :resigned),
    ],
  }

  expect all_on(ledger, "2027-02-01") == [[0, 0, 0, 1200, 3600], [0, 1300, 0, 0, 3500]]
}

test "each of three jobs gets its own events, however the departures are listed" {
  grants = ["2024-01-15", "2026-01-01", "2028-01-01"].map(made => grant_of(made, granted: made))
  var events: List<Event> = [departure("2025-04-01", :resigned)]
  events.insert(each(0..2), departure("2027-02-01", :resigned))
  events.insert(each(0..3), departure("2029-07-01", :resigned))
  events.push(leave("2026-03-01", "2026-03-01"))
  expect all_on(Ledger { grants, events }, "2029-07-01")
    == [[0, 0, 0, 1400, 3400], [0, 0, 0, 1200, 3600], [0, 1800, 0, 0, 3000]]
}

test "a leave and a departure reach all of the job's grants, even one made during the leave" {
  refresher = grant_of("G3", granted: "2024-06-01")
  ledger = Ledger {
    grants: [usual_grant(), grant_of("G2", "Bob", "2024-06-01"), refresher],
    events: [departure("2025-07-01", :resigned), leave("2024-05-01", "2024-06-10")],
  }

  expect all_on(ledger, "2025-07-01")
    == [[0, 1600, 0, 0, 3200], [3500, 1300, 0, 0, 0], [0, 1200, 0, 0, 3600]]
}

fn early_leave_refusal(index: Int, first_day: Str) -> Text {
  "events[{index}]: the leave has no end, and is dated before its job's first day, {first_day}: "
    + "add `through`, or date the leave from that day"
}

test "a leave with no end can't be dated between two jobs" {
  grants: List<Grant> = [grant_of("G0", granted: "2020-01-15"), usual_grant()]
  left = departure("2021-06-30", :resigned)
  expect refusal(Ledger { grants, events: [left, leave("2021-07-01", none)] })
    == early_leave_refusal(1, "2024-01-15")
  expect all_on(Ledger { grants, events: [left, leave("2021-06-30", none)] }, "2026-01-15")
    == [[0, 0, 0, 1700, 3100], [2400, 2400, 0, 0, 0]]
}

// Ann's job begins on 2023-11-01, and has two grants.
fn backdated_job(away: Event) -> Ledger {
  first = Grant { ..usual_grant(), vesting_start: date("2023-11-01") }
  second = grant_of("G3", granted: "2025-01-15")
  Ledger { grants: [first, second], events: [away] }
}

test "a job's first day is its earliest grant date or vesting start, however they're listed" {
  var ledger = backdated_job(leave("2023-10-31", none))
  if each(false, true) { ledger.grants.reverse() }
  expect refusal(ledger) == early_leave_refusal(0, "2023-11-01")
  expect all_on(backdated_job(leave("2023-11-01", none)), "2026-01-15")
    == [[4800, 0, 0, 0, 0], [4800, 0, 0, 0, 0]]

  grants: List<Grant> = [Grant { ..usual_grant(), vesting_start: date("2024-03-01") }]
  expect refusal(Ledger { grants, events: [leave("2024-01-14", none)] })
    == early_leave_refusal(0, "2024-01-15")
  expect refusal(Ledger { grants, events: [leave("2024-01-15", none)] }) == "none"
}

test "a leave with an end can begin before its job's first day" {
  ledger = backdated_job(leave("2023-10-31", "2023-11-10"))
  expect all_on(ledger, "2024-11-10")[0] == [4800, 0, 0, 0, 0]
  expect all_on(ledger, "2024-11-11")[0] == [3600, 1200, 0, 0, 0]
}

test "a mistyped leave is named, and not the events that it makes impossible" {
  later = each(exercise("2025-02-01", 1), leave("2024-03-01", "2024-03-07"))
  expect refusal(ann_and_bob([later, leave("2014-06-01", none)]))
    == early_leave_refusal(1, "2024-01-15")
}

test "a job that has ended can't have a leave, or be left again" {
  left = departure("2025-04-01", :resigned)
  later = each(leave("2025-04-02", none), departure("2025-04-02", :disabled))
  expect refusal(ann_and_bob([left, later])) == "events[1]: that employee had already left"
  expect refusal(ann_and_bob([left, left]))
    == `events[1], grant "G1": that employee had already left`
}

test "a grant can't count service from a job that ended before it was made" {
  grant = Grant { ..usual_grant(), vesting_start: date("2023-01-01") }
  ledger = ledger_of([departure("2023-12-01", :resigned)], grant)
  expect ledger.statement(date("2025-01-01")) fails Refused { reason: :left_before_grant, .. }
}

test "a rehire's vesting start has to come after the departure" {
  first = grant_of("G0", granted: "2020-01-15")
  events: List<Event> = [departure("2021-06-30", each(:resigned, :disabled))]
  var ledger = Ledger {
    grants: [first, Grant { ..usual_grant(), vesting_start: date("2021-06-30") }],
    events,
  }

  expect ledger.statement(date("2024-01-15")) fails Refused { reason: :left_before_grant, .. }
  ledger.grants[1].vesting_start = date("2021-07-01")
  expect all_on(ledger, "2024-01-15")[1] == [1800, 3000, 0, 0, 0]
}

test "an early deadline, and a cliff or an interval past the schedule's end, are taken as written" {
  condition = Condition { milestone: "launch", deadline: date("2023-12-31") }
  tranches: List<Tranche> = [
    Tranche { shares: 800, months: 12, condition },
    Tranche { shares: 1000, months: 12, every: 18 },
    Tranche { shares: 3000, months: 12, cliff: 24 },
  ]
  ledger = Ledger { grants: [Grant { ..usual_grant(), tranches }] }
  expect all_on(ledger, each("2024-01-15", "2025-01-14")) == [[4000, 0, 0, 0, 800]]
  expect all_on(ledger, each("2025-01-15", "2026-01-14")) == [[3000, 1000, 0, 0, 800]]
  expect all_on(ledger, "2026-01-15") == [[0, 4000, 0, 0, 800]]
}

test "a milestone on the last day of service counts, however the events are listed" {
  events: List<Event> = [
    exercise("2025-02-01", 1500),
    departure("2025-02-01", :dismissed_for_cause),
    milestone("2025-02-01"),
  ]
  expect all_on(ledger_of(events, launch_grant()), "2025-02-01") == [[0, 0, 1500, 0, 4500]]
}

test "a leave, a sale and a purchase on the last day of service count too" {
  clause = DoubleTrigger { vests: :percent(50), after_sale: :days(0) }
  var events: List<Event> = [departure("2025-02-01", :dismissed)]
  events.insert(each(0..2), leave("2025-02-01", none))
  events.insert(each(0..3), sale("2025-02-01"))
  events.insert(each(0..4), exercise("2025-02-01", 3000))
  ledger = ledger_of(events, Grant { ..usual_grant(), double_trigger: clause })
  expect all_on(ledger, "2025-02-01") == [[0, 0, 3000, 0, 1800]]
}

test "a milestone that no grant names is refused" {
  expect refusal(ledger_of([milestone("2025-02-01", "lunch")], launch_grant()))
    == "events[0]: no grant has a condition with that milestone"
}

test "an empty ledger never changes" {
  expect Ledger { grants: [] }.statement(date("2025-01-01")).next_change is none
}

test "a refusal says where the mistake is, even after the statement's date" {
  expect refusal(ann_and_bob([exercise("2025-02-01", 1), exercise("2025-01-15", 1200)]))
    == `events[0], grant "G1": only 0 shares can be exercised on that date`
  expect refusal(ann_and_bob([exercise("2025-02-01", 1, "G3")]))
    == "events[0]: no grant has that id"
  expect refusal(Ledger { grants: [usual_grant(), usual_grant()] })
    == `grants[1], grant "G1": an earlier grant has the same id`
  expect refusal(Ledger { grants: [Grant { ..usual_grant(), shares: 1 }] })
    == `grants[0], grant "G1": the tranches don't add up to the grant's shares`
}

test "a refusal gives its reason" {
  expect refusal(ann_and_bob([leave("2024-03-07", none), leave("2024-03-01", "2024-03-07")]))
    == `events[0], grant "G1": the leave begins before an earlier one has ended`
  expect refusal(ann_and_bob([exercise("2025-06-14", 1), departure("2025-03-15", :resigned)]))
    == `events[0], grant "G1": the last day to exercise was 2025-06-13`

  grant = Grant { ..usual_grant(), vesting_start: date("2023-01-01") }
  expect refusal(ledger_of([departure("2023-12-01", :resigned)], grant))
    == `events[0], grant "G1": `
      + "the employee left after the vesting start, but before the grant was made"
}

test "a grant can last from the calendar's first day to its last" {
  grant = Grant {
    ..usual_grant(),
    granted: date("0000-01-01"),
    expires: date("9999-12-31"),
    tranches: [Tranche { shares: 4800, months: 120_000, every: 60_000 }],
  }

  ledger = ledger_of([departure("9999-12-31", :died)], grant)
  expect ledger.statement(date("0000-01-01")).next_change == date("5000-01-01")
  expect ledger.statement(date("5000-01-01")).next_change == date("9999-12-31")
  expect all_on(ledger, "9999-12-31") == [[0, 2400, 0, 0, 2400]]
  expect ledger.statement(date("9999-12-31")).next_change is none
}

// No proof covers reading a ledger, so this one has every field that the README lists.
const full_ledger = `
  {
    "grants": [{
      "id": "G1", "employee": "Ann", "shares": 4800,
      "granted": "2024-01-15", "vesting_start": "2023-07-01", "expires": "2034-01-14",
      "tranches": [{
        "shares": 4800, "months": 48, "every": 3, "cliff": 12,
        "condition": {"milestone": "launch", "deadline": "2025-12-31"}
      }],
      "windows": {
        "resigned": {"days": 1}, "dismissed": {"days": 2}, "dismissed_for_cause": {"days": 3},
        "disabled": {"months": 4}, "died": {"months": 5}
      },
      "single_trigger": {"vests": {"months": 6}, "waives_conditions": true},
      "double_trigger": {
        "vests": {"percent": 50}, "waives_conditions": true,
        "after_sale": {"months": 7}, "before_sale": {"days": 8}
      }
    }],
    "events": [
      {"type": "leave", "date": "2024-03-01", "through": "2024-03-07", "employee": "Ann"},
      {"type": "milestone", "date": "2024-04-01", "name": "launch"},
      {"type": "sale", "date": "2024-05-01"},
      {"type": "departure", "date": "2024-06-01", "employee": "Ann", "reason": "disabled"},
      {"type": "exercise", "date": "2024-07-01", "grant": "G1", "shares": 9},
      {
        "type": "acceleration", "date": "2024-05-15", "grant": "G1",
        "vests": {"percent": 10}, "waives_conditions": true
      },
      {"type": "extension", "date": "2024-06-15", "grant": "G1", "through": "2025-06-15"},
      {"type": "cancellation", "date": "2024-08-01", "grant": "G1", "includes_vested": true}
    ]
  }
  `

test "every field of a ledger is read" {
  condition = Condition { milestone: "launch", deadline: date("2025-12-31") }
  grant = Grant {
    ..usual_grant(),
    vesting_start: date("2023-07-01"),
    tranches: [Tranche { shares: 4800, months: 48, every: 3, cliff: 12, condition }],
    windows: Windows {
      resigned: :days(1),
      dismissed: :days(2),
      dismissed_for_cause: :days(3),
      disabled: :months(4),
      died: :months(5),
    },
    single_trigger: SingleTrigger { vests: :months(6), waives_conditions: true },
    double_trigger: DoubleTrigger {
      vests: :percent(50),
      waives_conditions: true,
      after_sale: :months(7),
      before_sale: :days(8),
    },
  }

  ledger = Ledger.from_json(full_ledger)
  expect ledger.grants == [grant]
  expect ledger.events == [
    leave("2024-03-01", "2024-03-07"),
    milestone("2024-04-01"),
    sale("2024-05-01"),
    departure("2024-06-01", :disabled),
    exercise("2024-07-01", 9),
    acceleration("2024-05-15", :percent(10), waives_conditions: true),
    extension("2024-06-15", "2025-06-15"),
    cancellation("2024-08-01", includes_vested: true),
  ]
}

test "a clause waives nothing, and a tranche has no cliff, unless the ledger says so" {
  source =
    full_ledger.replace(`, "waives_conditions": true`, "").replace(`, "every": 3, "cliff": 12`, "")
  grant = Ledger.from_json(source).grants[0]
  expect grant.single_trigger?.waives_conditions == false
  expect grant.double_trigger?.waives_conditions == false
  expect grant.tranches[0].every == 1 and grant.tranches[0].cliff == 0
}

test "a decision waives nothing, and leaves vested shares alone, unless the ledger says so" {
  source =
    full_ledger.replace(`, "waives_conditions": true`, "").replace(`, "includes_vested": true`, "")
  events = Ledger.from_json(source).events
  expect events[5] == acceleration("2024-05-15", :percent(10), waives_conditions: false)
  expect events[7] == cancellation("2024-08-01", includes_vested: false)
}

fn reading_error(right: Str, wrong: Str) -> Text {
  _ = Ledger.from_json(full_ledger.replace(right, wrong)) catch e { return "{e}" }
  "none"
}

test "terms and events that make no sense aren't read" {
  expect reading_error("2024-03-07", "2024-02-29") == `"events[0]": ends before it begins`
  expect reading_error("2024-03-07", "2024-03-01") == "none"
  expect reading_error(`"percent": 50`, `"percent": 101`)
    == `"grants[0].double_trigger.vests.percent": must be 0 to 100`
  expect reading_error(`"days": 8`, `"days": -1`)
    == `"grants[0].double_trigger.before_sale.days": must be 0 to 3652425`
  expect reading_error(`"shares": 9`, `"shares": 0`) == `"events[4].shares": must be at least 1`
}

const stray_space = "can't begin or end with white space"

test "a stray space is refused in an id, a milestone and an event" {
  expect reading_error(`"G1"`, `"A-1 "`) == "\"grants[0].id\": {stray_space}"
  expect reading_error(`"launch"`, `"launch "`)
    == "\"grants[0].tranches[0].condition.milestone\": {stray_space}"
  expect reading_error(`"Ann", "reason"`, `"Ann ", "reason"`)
    == "\"events[3].employee\": {stray_space}"
}

test "names that differ in any other way are other people's" {
  other = grant_of("G2", each("Ann Lee", "ann"))
  ledger = Ledger { grants: [usual_grant(), other], events: [departure("2025-01-15", :resigned)] }
  expect all_on(ledger, "2028-01-15") == [[0, 0, 0, 1200, 3600], [0, 4800, 0, 0, 0]]
}

test "a name can begin or end with just those characters that aren't blank alone" {
  for code in 0..=0x10ffff {
    char = Char.of(u32(code)) else continue
    is_space = "{char}".is_blank()
    expect (Name.of("{char}é") is none) == is_space
    expect (Name.of("é{char}") is none) == is_space
    expect (Name.of("{char}") is none) == is_space
    expect Name.of("A{char}é") is not none
  }
}

test "every field that holds a name refuses white space at either end" {
  // Each name is found in the ledger's text by what comes before it.
  (field, before, name) = each(
    ("grants[0].id", `"id": `, "G1"),
    ("grants[0].employee", `"G1", "employee": `, "Ann"),
    ("grants[0].tranches[0].condition.milestone", `"milestone": `, "launch"),
    ("events[0].employee", `"2024-03-07", "employee": `, "Ann"),
    ("events[1].name", `"name": `, "launch"),
    ("events[3].employee", `"2024-06-01", "employee": `, "Ann"),
    ("events[4].grant", `"grant": `, "G1"),
    ("events[5].grant", `"2024-05-15", "grant": `, "G1"),
    ("events[6].grant", `"2024-06-15", "grant": `, "G1"),
    ("events[7].grant", `"2024-08-01", "grant": `, "G1"),
  )

  right = "{before}{json.quote(name)}"
  for space in " \t\n\u{b}\u{a0}\u{200b}\u{3000}\u{feff}".chars {
    for padded in ["{space}{name}", "{name}{space}"] {
      expect reading_error(right, "{before}{json.quote(padded)}") == "\"{field}\": {stray_space}"
    }

    expect reading_error(right, "{before}{json.quote("{space}")}") == "\"{field}\": can't be blank"
  }

  expect reading_error(right, "{before}\"\"") == "\"{field}\": can't be blank"
}

test "a period or `vests` with both units is refused as that" {
  expect reading_error(`{"months": 5}`, `{"days": 3, "months": 2}`)
    == `"grants[0].windows.died": takes days or months, not both`
  expect reading_error(`{"months": 6}`, `{"percent": 3, "months": 2}`)
    == `"grants[0].single_trigger.vests": takes percent or months, not both`

  both = each(`{"percent": 3, "months": 2}`, `{"months": 2, "percent": 3}`)
  expect reading_error(`{"percent": 10}`, both)
    == `"events[5].vests": takes percent or months, not both`
}

// Finds every object whose one member is a number, and adds its path and its text.
fn find_amounts(node: json.Node, path: Str, edit found: List<(Text, Text)>) {
  if node.as_list() is some(items) {
    for at, item in items.list() { find_amounts(item, "{path}[{at}]", edit found) }
  } else if node.as_object() is some(object) {
    members = object.list()
    if members is [only] and only.value.as_int() is not none {
      found.push((path.trim_prefix("."), node.as_written()))
    }

    for member in members {
      find_amounts(member.value, "{path}.{member.name}", edit found)
    }
  }
}

test "every period and `vests` names itself and its units, if it has more than one member" {
  doc = json.parse(full_ledger)
  var amounts = List<(Text, Text)>()
  find_amounts(doc.root(), "", edit amounts)
  expect amounts.size == 10

  for (path, right) in amounts {
    (unit, wrong_unit) = if path.ends_with("vests") {
      ("percent", "days")
    } else {
      ("days", "percent")
    }

    takes = "\"{path}\": takes {unit} or months"
    for (first, second) in [(unit, "months"), ("months", unit)] {
      for (a, b) in [("3", "2"), ("-1", "2"), ("3", "null"), ("\"3\"", "0.5")] {
        both = "\"{first}\": {a}, \"{second}\": {b}"
        expect reading_error(right, "\{{both}}") == "{takes}, not both"
        expect reading_error(right, "\{\"no.such\": 1, {both}}") == "{takes}, not both"
      }

      for extra in [first, wrong_unit, "weeks"] {
        expect reading_error(right, "\{\"{first}\": 3, \"{extra}\": 2}")
          == "{takes}, and nothing more"
      }
    }
  }
}

test "no other mistake is blamed on a second unit" {
  expect reading_error(`{"months": 5}`, each(`{"weeks": 5}`, `{"weeks": 5, "days": 3}`))
    == `"grants[0].windows.died.*, line 11": its name must be days or months`
  misplaced = each(`"days": 3`, `"vests": {"percent": 3, "months": 2}`)
  expect reading_error(`"every": 3`, misplaced).contains("isn't allowed here")
}
