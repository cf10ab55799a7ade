// A tranche that asks for no service, in a grant whose vesting starts after it's made.
import ./clauses { DoubleTrigger }
import ./ledgers { ledger_of, next_change, on }
import ./samples {
  acceleration, cancellation, date, departure, exercise, leave, milestone, sale, usual_grant,
}
import ./terms { Condition, Grant }
import ../vesting

// The grant is made on 2024-01-15, and all of it is due at the vesting start.
fn due_at(start: Str = "2025-01-15", condition: Condition? = none) -> Grant {
  tranches: List<Tranche> = [Tranche { shares: 4800, months: 0, condition }]
  Grant { ..usual_grant(), vesting_start: date(start), tranches }
}

test "the tranche is due on the vesting start, and no leave moves that day" {
  var ledger = ledger_of([], due_at())
  if each(false, true) { ledger.events.push(leave("2025-01-10", "2025-01-20")) }
  for early in ["2024-01-15", "2025-01-14"] {
    expect on(ledger, early) == [4800, 0, 0, 0, 0]
    expect next_change(ledger, early) == date("2025-01-15")
  }

  expect on(ledger, "2025-01-15") == [0, 4800, 0, 0, 0]
  expect on(ledger_of([leave("2024-06-01", none)], due_at()), "2025-01-15") == [0, 4800, 0, 0, 0]
}

test "it's due on the grant date if that's later" {
  expect on(ledger_of([], due_at(each("2023-01-15", "2024-01-15"))), "2024-01-15")
    == [0, 4800, 0, 0, 0]
}

test "it can't be bought early" {
  expect on(ledger_of([exercise("2024-02-01", 1)], due_at()), "2025-01-15") fails vesting.Refused {
    reason: :not_exercisable(0),
    ..,
  }
}

test "a departure, a cancellation or the expiry before that day forfeits it" {
  ended =
    ledger_of([each(departure("2025-01-14", :resigned), cancellation("2025-01-14"))], due_at())
  expect on(ended, each("2025-01-14", "2025-01-15")) == [0, 0, 0, 0, 4800]
  expect on(ledger_of([], due_at("2034-01-15")), "2034-01-15") == [0, 0, 0, 0, 4800]

  in_time = ledger_of([departure("2025-01-15", :resigned)], due_at())
  expect on(in_time, "2025-01-15") == [0, 4800, 0, 0, 0]
  expect next_change(in_time, "2025-01-15") == date("2025-04-16")
}

test "if it's kept in case of a sale, it doesn't vest when that day comes" {
  clause = DoubleTrigger { vests: :percent(25), before_sale: :months(6), after_sale: :months(12) }
  grant = Grant { ..due_at(), double_trigger: clause }
  ledger = ledger_of([departure("2024-12-01", :dismissed), sale("2025-02-01")], grant)
  expect on(ledger, "2025-01-15") == [4800, 0, 0, 0, 0]
  expect next_change(ledger, "2025-01-15") == date("2025-02-01")
  expect on(ledger, "2025-02-01") == [0, 1200, 0, 0, 3600]
  expect next_change(ledger, "2025-02-01") == date("2025-05-03")
}

test "a percentage vests its part, and the rest waits" {
  ledger = ledger_of([acceleration("2024-06-01", :percent(25))], due_at())
  expect on(ledger, each("2024-06-01", "2025-01-14")) == [3600, 1200, 0, 0, 0]
  expect on(ledger, "2025-01-15") == [0, 4800, 0, 0, 0]
}

test "one extra month or more vests it all" {
  (months, vested) = each((0, 0), (1, 4800), (12, 4800))
  expect on(ledger_of([acceleration("2024-06-01", :months(months))], due_at()), "2024-06-01")
    == [4800 - vested, vested, 0, 0, 0]
}

test "extra months before the vesting start all count toward another tranche's schedule" {
  var ledger = ledger_of([acceleration("2024-06-01", :months(12))], due_at())
  ledger.grants[0].tranches = usual_grant().tranches
  expect on(ledger, each("2024-06-01", "2025-01-15")) == [3600, 1200, 0, 0, 0]
}

test "reaching or waiving its milestone doesn't bring the day forward" {
  event =
    each(milestone("2024-06-01"), acceleration("2024-06-01", :months(0), waives_conditions: true))

  ledger = ledger_of([event], due_at(condition: Condition { milestone: "launch" }))
  expect on(ledger, "2024-06-01") == [4800, 0, 0, 0, 0]
  expect next_change(ledger, "2024-06-01") == date("2025-01-15")
}
