// The mistakes for which a whole ledger is refused, before any grant is replayed.
import ./events { Event }
import ./ledgers { all_on, ann_and_bob, ledger_of, next_change, on, refusal, rehired_with }
import ./samples { date, death, departure, exercise, grant_of, leave, resignation, usual_grant }
import ./terms { Grant, Reason }
import ../vesting { Ledger }

fn early_leave_refusal(index: Int, first_day: Str) -> Text {
  "events[{index}]: the leave has no end, and is dated before its job's first day, {first_day}: "
    + "add `through`, or date the leave from that day"
}

test "a leave with no end can't be dated between two jobs" {
  grants: List<Grant> = [grant_of("G0", granted: "2020-01-15"), usual_grant()]
  left = departure("2021-06-30", :resigned)
  expect refusal(Ledger { grants, events: [left, leave("2021-07-01", none)] })
    == early_leave_refusal(1, "2024-01-15")
  expect all_on(Ledger { grants, events: [left, leave("2021-06-30", none)] }, "2026-01-15")
    == [[0, 0, 0, 1700, 3100], [2400, 2400, 0, 0, 0]]
}

// Ann's job begins on 2023-11-01, and has two grants.
fn backdated_job(away: Event) -> Ledger {
  first = Grant { ..usual_grant(), vesting_start: date("2023-11-01") }
  second = grant_of("G3", granted: "2025-01-15")
  Ledger { grants: [first, second], events: [away] }
}

test "a job's first day is its earliest grant date or vesting start, however they're listed" {
  var ledger = backdated_job(leave("2023-10-31", none))
  if each(false, true) { ledger.grants.reverse() }
  expect refusal(ledger) == early_leave_refusal(0, "2023-11-01")
  expect all_on(backdated_job(leave("2023-11-01", none)), "2026-01-15")
    == [[4800, 0, 0, 0, 0], [4800, 0, 0, 0, 0]]

  grants: List<Grant> = [Grant { ..usual_grant(), vesting_start: date("2024-03-01") }]
  expect refusal(Ledger { grants, events: [leave("2024-01-14", none)] })
    == early_leave_refusal(0, "2024-01-15")
  expect refusal(Ledger { grants, events: [leave("2024-01-15", none)] }) == "none"
}

test "a leave with an end can begin before its job's first day" {
  ledger = backdated_job(leave("2023-10-31", "2023-11-10"))
  expect all_on(ledger, "2024-11-10")[0] == [4800, 0, 0, 0, 0]
  expect all_on(ledger, "2024-11-11")[0] == [3600, 1200, 0, 0, 0]
}

test "a distant end is an end" {
  ledger = ledger_of([leave("2023-06-01", "9999-12-31")])
  expect on(ledger, "2028-02-01") == [4800, 0, 0, 0, 0]
  expect next_change(ledger, "2028-02-01") == date("2034-01-15")
  expect on(ledger, "2034-01-15") == [0, 0, 0, 0, 4800]
}

test "a mistyped leave is named, and not the events that it makes impossible" {
  later = each(exercise("2025-02-01", 1), leave("2024-03-01", "2024-03-07"))
  expect refusal(ann_and_bob([later, leave("2014-06-01", none)]))
    == early_leave_refusal(1, "2024-01-15")
}

fn too_late(at: Size, died: Str) -> Text {
  "grants[{at}], grant \"G{at + 1}\": the grant is dated after its employee's death on {died}"
}

fn with_second_grant(granted: Str, events: List<Event>) -> Ledger {
  second = grant_of("G2", granted: granted)
  Ledger { grants: [usual_grant(), second], events }
}

test "a grant can't be dated after a death, whether or not its employee had left before" {
  var ledger = with_second_grant("2025-11-02", [death()])
  if each(false, true) { ledger.events.push(resignation()) }
  ledger.grants[1].vesting_start = date(each("2025-11-02", "2025-10-01", "2024-01-15"))
  expect refusal(ledger) == too_late(1, "2025-11-01")
}

test "a grant on the day of a death is forfeited" {
  ledger = with_second_grant("2025-11-01", [death()])
  expect on(ledger, "2025-11-01", 0) == [0, 2100, 0, 0, 2700]
  expect on(ledger, "2025-11-01", 1) == [0, 0, 0, 0, 4800]
}

test "a grant after any other departure is a rehire" {
  reason = each(Reason.resigned, :dismissed, :dismissed_for_cause, :disabled)
  ledger = with_second_grant("2025-10-01", [departure("2025-09-30", reason)])
  expect on(ledger, "2026-10-01", 1) == [3600, 1200, 0, 0, 0]
}

test "a grant between two deaths is refused as dated after the first, however they're listed" {
  expect refusal(rehired_with([resignation(), death("2025-10-01"), death("2025-12-20")]))
    == too_late(1, "2025-10-01")

  var events: List<Event> = [death("2025-12-20"), death("2025-09-30")]
  if each(false, true) { events.push(departure("2025-11-15", :resigned)) }
  expect refusal(rehired_with(events)) == too_late(1, "2025-09-30")
}

test "a death needs a grant, and leaves no job for a leave between jobs" {
  expect refusal(ledger_of([departure("2025-11-01", :died, "Cy")]))
    == "events[0]: that employee has no grant by that date"
  expect refusal(ledger_of([death("2024-01-14")])) == too_late(0, "2024-01-14")
  events: List<Event> = [resignation(), leave("2025-10-01", "2025-10-02"), death("2025-10-14")]
  expect refusal(ledger_of(events)) == "events[1]: that employee had already left"
  expect refusal(rehired_with(events)) == too_late(1, "2025-10-14")
}

test "of several mistakes, the one that's checked for first is named" {
  var ledger = Ledger {
    grants: [grant_of("A-1"), Grant { ..grant_of("A-2"), shares: 1 }],
    events: [exercise("2025-06-01", 4800, "A-1")],
  }

  expect refusal(ledger)
    == `events[0], grant "A-1": only 1,600 shares can be exercised on that date`

  ledger.events.push(leave("2023-06-01", none))
  expect refusal(ledger) == early_leave_refusal(1, "2024-01-15")

  ledger.events.push(exercise("2025-06-01", 1, "Z-9"))
  expect refusal(ledger) == "events[2]: no grant has that id"

  ledger.events.push(death("2025-11-01"))
  ledger.grants.push(grant_of("A-3", granted: "2025-11-02"))
  expect refusal(ledger)
    == `grants[2], grant "A-3": the grant is dated after its employee's death on 2025-11-01`

  ledger.grants.push(grant_of("A-4", "A\u{ad}nn"))
  expect refusal(ledger)
    == "grants[3], grant \"A-4\": the employee \"A\u{ad}nn\" and one in grants[0] "
      + "look the same, but are written differently"

  ledger.grants.push(grant_of("A-1"))
  expect refusal(ledger) == `grants[4], grant "A-1": an earlier grant has the same id`
}
