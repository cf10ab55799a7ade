import json
import ./bidi_model { laid_out }
import ./events { Event }
import ./samples { date, departure, exercise, usual_grant }
import ./terms { Grant, Tranche }
import ../vesting { Ledger }

// Returns the table's last line, with one space between its cells.
fn last_line(grants: List<Grant>, as_of: Str, events: List<Event> = []) -> Text {
  lines = as_table(Ledger { grants, events }.statement(date(as_of)))
  (lines.lines().last() else panic("there's a Total row")).words().list().join(" ")
}

fn grant_of(employee: Str, granted: Str) -> Grant {
  Grant { ..usual_grant(), id: employee, employee, granted: date(granted) }
}

test "the Total row has the earliest next change, wherever that grant is listed" {
  var grants: List<Grant> = [grant_of("Ann", "2024-03-01"), grant_of("Bob", "2024-02-01")]
  grants.insert(each(0..3), grant_of("Cy", "2024-01-15"))
  expect last_line(grants, "2024-06-01") == "Total 14400 0 14400 0 0 0 0 2025-01-15"
}

test "the Total row's next change passes over a grant that never changes again" {
  grants: List<Grant> = [grant_of("Ann", "2024-01-15"), grant_of("Bob", "2024-02-01")]
  expect last_line(grants, "2024-06-01", [departure("2024-05-01", :resigned)])
    == "Total 9600 0 4800 0 0 0 4800 2025-02-01"
}

test "the Total row's next change can be a grant that isn't listed yet" {
  grants: List<Grant> = [grant_of("Ann", "2024-01-15"), grant_of("Bob", "2024-07-01")]
  expect last_line(grants, "2024-06-01") == "Total 4800 0 4800 0 0 0 0 2024-07-01"
  expect last_line(grants, "2024-01-01") == "Total 0 0 0 0 0 0 0 2024-01-15"
  expect last_line([], "2024-01-01") == "Total 0 0 0 0 0 0 0 never"
}

test "the totals may be larger than any one grant can be" {
  shares = Int.max_value()
  grants = ["Ann", "Bob"].map(employee => Grant {
    ..grant_of(employee, "2024-01-15"),
    shares,
    tranches: [Tranche { shares, months: 0 }],
  })

  both = "18446744073709551614"
  expect last_line(grants, "2024-01-15") == "Total {both} {both} 0 {both} 0 0 0 2034-01-15"
}

// The employee has bought 1,000 shares.
fn statement_of(id: Str, employee: Str) -> Statement {
  grant = Grant { ..usual_grant(), id, employee }
  Ledger { grants: [grant], events: [exercise("2025-06-01", 1000, id)] }.statement(
    date("2026-01-01")
  )
}

test "a Hebrew or Arabic name doesn't mirror its row" {
  (id, id_seen) = each(("A-1", "A-1"), ("\u{5d0}-1", "1-\u{5d0}"))
  (name, name_seen) = each(
    ("\u{5e9}\u{5e8}\u{5d4}", "\u{5d4}\u{5e8}\u{5e9}"),
    ("\u{633}\u{627}\u{631}\u{629}", "\u{629}\u{631}\u{627}\u{633}"),
  )

  statement = statement_of(id, name)
  seen = laid_out(as_table(statement).lines()[2], guesses: each(false, true))
  expect seen.words().list().join(" ")
    == "{id_seen} {name_seen} 4800 2300 2500 1300 1000 0 0 2026-01-15"
  expect json.encode(statement).contains("\"grant\":\"{id}\",\"employee\":\"{name}\",")
}
