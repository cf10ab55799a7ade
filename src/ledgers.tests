// Helpers for the tests that go through the library's front door, as a caller does.
import time { Date }
import ./events { Event }
import ./samples { counts, date, grant_of, usual_grant }
import ./terms { Grant, Tranche }
import ../vesting { Ledger }

pub fn ledger_of(events: [Event], grant: Grant = usual_grant()) -> Ledger {
  Ledger { grants: [grant], events: copy events }
}

// Lists each grant's unvested, exercisable, exercised, expired and forfeited shares.
pub fn all_on(ledger: Ledger, as_of: Str) -> List<List<Int>> {
  ledger.statement(date(as_of)).standings.map(standing => counts(standing.position))
}

// Lists those of one grant.
pub fn on(ledger: Ledger, as_of: Str, at: Size = 0) -> List<Int> { all_on(ledger, as_of)[at] }

// Returns one grant's next change. If the ledger has no other grant, that's the statement's too.
pub fn next_change(ledger: Ledger, as_of: Str, at: Size = 0) -> Date? {
  statement = ledger.statement(date(as_of))
  next = statement.standings[at].next_change
  if ledger.grants.size == 1 { expect statement.next_change == next }
  next
}

// Returns why the ledger is refused, or "none". That's the same before and after the usual grant
// is made.
pub fn refusal(ledger: Ledger) -> Text {
  message = refusal_as_of(ledger, "2024-01-01")
  expect refusal_as_of(ledger, "2025-01-01") == message
  message
}

fn refusal_as_of(ledger: Ledger, as_of: Str) -> Text {
  _ = ledger.statement(date(as_of)) catch refused { return "{refused}" }
  "none"
}

// Ann's grant is dated 2024-01-15, and Bob's 2024-06-01.
pub fn ann_and_bob(events: [Event]) -> Ledger {
  Ledger { grants: [usual_grant(), grant_of("G2", "Bob", "2024-06-01")], events: copy events }
}

// No proof covers reading a ledger, so this one has every field that the README lists.
pub const full_ledger = `
  {
    "grants": [{
      "id": "G1", "employee": "Ann", "shares": 4800,
      "granted": "2024-01-15", "vesting_start": "2023-07-01", "expires": "2034-01-14",
      "tranches": [{
        "shares": 4800, "months": 48, "every": 3, "cliff": 12,
        "condition": {"milestone": "launch", "deadline": "2025-12-31"}
      }],
      "windows": {
        "resigned": {"days": 1}, "dismissed": {"days": 2}, "dismissed_for_cause": {"days": 3},
        "disabled": {"months": 4}, "died": {"months": 5}
      },
      "single_trigger": {"vests": {"months": 6}, "waives_conditions": true},
      "double_trigger": {
        "vests": {"percent": 50}, "waives_conditions": true,
        "after_sale": {"months": 7}, "before_sale": {"days": 8}
      }
    }],
    "events": [
      {"type": "leave", "date": "2024-03-01", "through": "2024-03-07", "employee": "Ann"},
      {"type": "milestone", "date": "2024-04-01", "name": "launch"},
      {"type": "sale", "date": "2024-05-01"},
      {"type": "departure", "date": "2024-06-01", "employee": "Ann", "reason": "disabled"},
      {"type": "exercise", "date": "2024-07-01", "grant": "G1", "shares": 9},
      {
        "type": "acceleration", "date": "2024-05-15", "grant": "G1",
        "vests": {"percent": 10}, "waives_conditions": true
      },
      {"type": "extension", "date": "2024-06-15", "grant": "G1", "through": "2025-06-15"},
      {"type": "cancellation", "date": "2024-08-01", "grant": "G1", "includes_vested": true}
    ]
  }
  `

// Returns why the full ledger can't be read once a piece of its text is replaced, or "none".
pub fn reading_error(right: Str, wrong: Str) -> Text {
  _ = Ledger.from_json(full_ledger.replace(right, wrong)) catch e { return "{e}" }
  "none"
}

// Ann has the usual grant, and another of 1,200 shares that is dated 2025-10-15.
pub fn rehired_with(events: List<Event>) -> Ledger {
  second = Grant {
    ..usual_grant(),
    id: "G2",
    shares: 1200,
    granted: date("2025-10-15"),
    tranches: [Tranche { shares: 1200, months: 12 }],
  }

  Ledger { grants: [usual_grant(), second], events }
}
