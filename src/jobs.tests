// Which of an employee's jobs a grant, a leave or a departure belongs to.
import ./events { Event }
import ./ledgers { all_on, ann_and_bob, ledger_of, refusal }
import ./samples { date, departure, grant_of, leave, usual_grant }
import ./terms { Grant }
import ../vesting { Ledger, Refused }

test "someone who is hired again starts afresh, and the old grant stays closed" {
  ledger = Ledger {
    grants: [usual_grant(), grant_of("G3", granted: "2026-01-01")],
    events: [
      departure("2027-02-01", :died),
      leave("2025-02-01", none),
      departure("2025-04-01", :resigned),
    ],
  }

  expect all_on(ledger, "2027-02-01") == [[0, 0, 0, 1200, 3600], [0, 1300, 0, 0, 3500]]
}

test "each of three jobs gets its own events, however the departures are listed" {
  grants = ["2024-01-15", "2026-01-01", "2028-01-01"].map(made => grant_of(made, granted: made))
  var events: List<Event> = [departure("2025-04-01", :resigned)]
  events.insert(each(0..2), departure("2027-02-01", :resigned))
  events.insert(each(0..3), departure("2029-07-01", :resigned))
  events.push(leave("2026-03-01", "2026-03-01"))
  expect all_on(Ledger { grants, events }, "2029-07-01")
    == [[0, 0, 0, 1400, 3400], [0, 0, 0, 1200, 3600], [0, 1800, 0, 0, 3000]]
}

test "a leave and a departure reach all of the job's grants, even one made during the leave" {
  refresher = grant_of("G3", granted: "2024-06-01")
  ledger = Ledger {
    grants: [usual_grant(), grant_of("G2", "Bob", "2024-06-01"), refresher],
    events: [departure("2025-07-01", :resigned), leave("2024-05-01", "2024-06-10")],
  }

  expect all_on(ledger, "2025-07-01")
    == [[0, 1600, 0, 0, 3200], [3500, 1300, 0, 0, 0], [0, 1200, 0, 0, 3600]]
}

test "a job that has ended can't have a leave, or be left again" {
  left = departure("2025-04-01", :resigned)
  later = each(leave("2025-04-02", none), departure("2025-04-02", :disabled))
  expect refusal(ann_and_bob([left, later])) == "events[1]: that employee had already left"
  expect refusal(ann_and_bob([left, left]))
    == `events[1], grant "G1": that employee had already left`
}

test "someone who gets no new grant can't leave a second time" {
  events = [departure("2025-09-30", :resigned), departure("2026-06-01", :resigned)]
  expect refusal(ledger_of(events)) == "events[1]: that employee had already left"
}

test "a grant can't count service from a job that ended before it was made" {
  grant = Grant { ..usual_grant(), vesting_start: date("2023-01-01") }
  ledger = ledger_of([departure("2023-12-01", :resigned)], grant)
  expect ledger.statement(date("2025-01-01")) fails Refused { reason: :left_before_grant, .. }
}

test "a rehire's vesting start has to come after the departure" {
  first = grant_of("G0", granted: "2020-01-15")
  events: List<Event> = [departure("2021-06-30", each(:resigned, :disabled))]
  var ledger = Ledger {
    grants: [first, Grant { ..usual_grant(), vesting_start: date("2021-06-30") }],
    events,
  }

  expect ledger.statement(date("2024-01-15")) fails Refused { reason: :left_before_grant, .. }
  ledger.grants[1].vesting_start = date("2021-07-01")
  expect all_on(ledger, "2024-01-15")[1] == [1800, 3000, 0, 0, 0]
}
