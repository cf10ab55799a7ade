// A death after leaving, as a caller of the library sees it.
import ../clauses { DoubleTrigger }
import ../ledgers { ledger_of, next_change, on, refusal, rehired_with }
import ../samples {
  cancellation, date, death, departure, exercise, extension, grant_of, resignation, sale,
  usual_grant,
}
import ../terms { Grant, Windows }
import ../../vesting { Ledger }

test "the estate can buy for a year from the death" {
  var ledger = ledger_of([death(), resignation(), exercise("2026-06-01", 1500)])
  expect next_change(ledger, "2025-10-31") == date("2026-06-01")
  expect on(ledger, "2026-11-01") == [0, 500, 1500, 0, 2800]
  expect on(ledger, "2026-11-02") == [0, 0, 1500, 500, 2800]
  expect next_change(ledger, "2026-11-02") is none

  ledger.events.push(exercise("2026-11-02", 1))
  expect refusal(ledger) == `events[3], grant "G1": the last day to exercise was 2026-11-01`
}

test "each grant has its own window for a death, which shortens nothing" {
  ledger = Ledger {
    grants: [
      usual_grant(),
      Grant { ..usual_grant(), id: "G2", windows: Windows { died: :months(18) } },
      Grant { ..usual_grant(), id: "G3", windows: Windows { died: :days(30) } },
      grant_of("G4", "Bob"),
    ],
    events: [resignation(), departure("2025-09-30", :resigned, "Bob"), death()],
  }

  for at, next in ["2026-11-02", "2027-05-02", "2025-12-30", "2025-12-30"] {
    expect on(ledger, "2025-11-01", at) == [0, 2000, 0, 0, 2800]
    expect next_change(ledger, "2025-11-01", at) == date(next)
  }
}

test "the longer of an extension and the estate's window stands" {
  (died, next) = each(("2026-03-01", "2027-07-01"), ("2026-08-31", "2027-09-01"))
  ledger = ledger_of([resignation(), extension("2025-10-01", "2027-06-30"), death(died)])
  expect next_change(ledger, died) == date(next)
}

test "the board can extend the estate's window" {
  ledger = ledger_of([resignation(), death(), extension("2026-10-01", "2027-03-31")])
  expect next_change(ledger, "2026-10-01") == date("2027-04-01")
}

test "shares that are kept for a sale are still kept, and a sale still vests them" {
  clause = DoubleTrigger { vests: :percent(100), after_sale: :months(12), before_sale: :months(6) }
  grant = Grant { ..usual_grant(), double_trigger: clause }
  dismissal = departure("2025-09-30", :dismissed)

  sold = ledger_of([dismissal, death(), sale("2026-02-01")], grant)
  expect on(sold, "2026-01-31") == [2800, 2000, 0, 0, 0]
  expect on(sold, "2026-02-01") == [0, 4800, 0, 0, 0]
  expect next_change(sold, "2026-02-01") == date("2026-11-02")
  expect on(sold, "2026-11-02") == [0, 0, 0, 4800, 0]

  unsold = ledger_of([dismissal, death()], grant)
  expect on(unsold, "2026-03-30") == [2800, 2000, 0, 0, 0]
  expect on(unsold, "2026-03-31") == [0, 2000, 0, 0, 2800]
  expect next_change(unsold, "2026-03-31") == date("2026-11-02")
}

test "one death ends the new job, and covers the old one" {
  ledger = rehired_with([resignation(), death("2025-12-20")])
  expect on(ledger, "2025-12-20", 0) == [0, 2000, 0, 0, 2800]
  expect on(ledger, "2025-12-20", 1) == [0, 200, 0, 0, 1000]
  expect next_change(ledger, "2025-12-20", each(0, 1)) == date("2026-12-21")
}

test "a death covers every job that was left" {
  ledger = rehired_with([death("2025-12-20"), departure("2025-11-15", :resigned), resignation()])
  expect on(ledger, "2026-12-20", 0) == [0, 2000, 0, 0, 2800]
  expect on(ledger, "2026-12-20", 1) == [0, 100, 0, 0, 1100]
  expect next_change(ledger, "2025-12-20", each(0, 1)) == date("2026-12-21")
}

test "any other second departure is refused" {
  already_left = "that employee had already left"
  expect refusal(ledger_of([resignation(), departure("2025-11-01", :disabled)]))
    == "events[1]: {already_left}"
  expect refusal(ledger_of([resignation(), death("2025-09-30")]))
    == "events[1], grant \"G1\": {already_left}"
  expect refusal(ledger_of([death("2025-09-30"), resignation()]))
    == "events[1], grant \"G1\": {already_left}"
  expect refusal(ledger_of([resignation(), death(), death("2025-11-02")]))
    == "events[2], grant \"G1\": {already_left}"
  expect refusal(ledger_of([resignation(), death(), death()]))
    == "events[2], grant \"G1\": {already_left}"
  expect refusal(ledger_of([death("2025-09-30"), death()])) == "events[1]: {already_left}"
  expect refusal(rehired_with([resignation(), departure("2025-11-01", :resigned), death()]))
    == "events[2], grant \"G2\": {already_left}"
}

test "a new grant doesn't allow a second death" {
  // The new grant is dated on the day of the first death, so it isn't refused itself.
  expect refusal(rehired_with([resignation(), death("2025-10-15")])) == "none"
  expect refusal(rehired_with([resignation(), death("2025-10-15"), death("2025-12-20")]))
    == `events[2], grant "G1": that employee had already left`
}

test "shares that had expired before the death stay expired" {
  died = each("2025-12-30", "2026-03-01")
  ledger = ledger_of([resignation(), death(died)])
  expect on(ledger, died) == [0, 0, 0, 2000, 2800]
  expect next_change(ledger, "2025-12-30") is none

  later = each(exercise("2026-03-01", 1), extension("2026-03-01", "2027-06-30"))
  expect refusal(ledger_of(ledger.events + [later]))
    == `events[2], grant "G1": the last day to exercise was 2025-12-29`
}

test "the estate's window ends with the grant, or a cancellation of the vested shares" {
  short = Grant { ..usual_grant(), expires: date("2026-01-31") }
  expect next_change(ledger_of([resignation(), death()], short), "2025-11-01") == date("2026-02-01")

  (cancelled, next) =
    each(("2025-10-31", "2025-11-01"), ("2025-11-01", "2025-11-02"), ("2026-03-01", "2026-03-02"))

  ledger = ledger_of([cancellation(cancelled, includes_vested: true), resignation(), death()])
  expect next_change(ledger, "2025-10-31") == date(next)
  expect on(ledger, next) == [0, 0, 0, 2000, 2800]
  expect next_change(ledger_of([cancellation(cancelled), resignation(), death()]), "2025-10-31")
    == date("2026-11-02")
}
