// Helpers for the tests that go through the library's front door, as a caller does.
import time { Date }
import ./events { Event }
import ./samples { counts, date, usual_grant }
import ./terms { Grant }
import ../vesting { Ledger }

pub fn ledger_of(events: [Event], grant: Grant = usual_grant()) -> Ledger {
  Ledger { grants: [grant], events: copy events }
}

// Lists each grant's unvested, exercisable, exercised, expired and forfeited shares.
pub fn all_on(ledger: Ledger, as_of: Str) -> List<List<Int>> {
  ledger.statement(date(as_of)).standings.map(standing => counts(standing.position))
}

// Lists those of one grant.
pub fn on(ledger: Ledger, as_of: Str, at: Size = 0) -> List<Int> { all_on(ledger, as_of)[at] }

// Returns one grant's next change. If the ledger has no other grant, that's the statement's too.
pub fn next_change(ledger: Ledger, as_of: Str, at: Size = 0) -> Date? {
  statement = ledger.statement(date(as_of))
  next = statement.standings[at].next_change
  if ledger.grants.size == 1 { expect statement.next_change == next }
  next
}

// Returns why the ledger is refused, or "none". That's the same before and after the usual grant
// is made.
pub fn refusal(ledger: Ledger) -> Text {
  message = refusal_as_of(ledger, "2024-01-01")
  expect refusal_as_of(ledger, "2025-01-01") == message
  message
}

fn refusal_as_of(ledger: Ledger, as_of: Str) -> Text {
  _ = ledger.statement(date(as_of)) catch refused { return "{refused}" }
  "none"
}
