import json
import random { Rng }
import ./bidi_model { laid_out, without_marks }
import ./events { Event }
import ./ledgers { ledger_of }
import ./samples { date, departure, exercise, grant_of }
import ./terms { Grant, Name, Tranche }
import ../vesting { Ledger }

// Returns the table's last line, with one space between its cells.
fn last_line(grants: List<Grant>, as_of: Str, events: List<Event> = []) -> Text {
  lines = as_table(Ledger { grants, events }.statement(date(as_of)))
  (lines.lines().last() else panic("there's a Total row")).words().list().join(" ")
}

test "the Total row has the earliest next change, wherever that grant is listed" {
  var grants: List<Grant> = [
    grant_of("A-1", "Ann", "2024-03-01"),
    grant_of("B-1", "Bob", "2024-02-01"),
  ]
  grants.insert(each(0..3), grant_of("C-1", "Cy"))
  expect last_line(grants, "2024-06-01") == "Total 14400 0 14400 0 0 0 0 2025-01-15"
}

test "the Total row's next change passes over a grant that never changes again" {
  grants: List<Grant> = [grant_of("A-1", "Ann"), grant_of("B-1", "Bob", "2024-02-01")]
  expect last_line(grants, "2024-06-01", [departure("2024-05-01", :resigned)])
    == "Total 9600 0 4800 0 0 0 4800 2025-02-01"
}

test "the Total row's next change can be a grant that isn't listed yet" {
  grants: List<Grant> = [grant_of("A-1", "Ann"), grant_of("B-1", "Bob", "2024-07-01")]
  expect last_line(grants, "2024-06-01") == "Total 4800 0 4800 0 0 0 0 2024-07-01"
  expect last_line(grants, "2024-01-01") == "Total 0 0 0 0 0 0 0 2024-01-15"
  expect last_line([], "2024-01-01") == "Total 0 0 0 0 0 0 0 never"
}

test "the totals may be larger than any one grant can be" {
  shares = Int.max_value()
  grants = ["Ann", "Bob"].map(employee => Grant {
    ..grant_of(employee, employee),
    shares,
    tranches: [Tranche { shares, months: 0 }],
  })

  both = "18446744073709551614"
  expect last_line(grants, "2024-01-15") == "Total {both} {both} 0 {both} 0 0 0 2034-01-15"
}

// The employee has bought 1,000 shares.
fn statement_of(id: Str, employee: Str) -> Statement {
  ledger = ledger_of([exercise("2025-06-01", 1000, id)], grant_of(id, employee))
  ledger.statement(date("2026-01-01"))
}

test "a Hebrew or Arabic name doesn't mirror its row" {
  (id, id_seen) = each(("A-1", "A-1"), ("\u{5d0}-1", "1-\u{5d0}"))
  (name, name_seen) = each(
    ("\u{5e9}\u{5e8}\u{5d4}", "\u{5d4}\u{5e8}\u{5e9}"),
    ("\u{633}\u{627}\u{631}\u{629}", "\u{629}\u{631}\u{627}\u{633}"),
  )

  statement = statement_of(id, name)
  seen = laid_out(as_table(statement).lines()[2], guesses: each(false, true))
  expect seen.words().list().join(" ")
    == "{id_seen} {name_seen} 4800 2300 2500 1300 1000 0 0 2026-01-15"
  expect json.encode(statement).contains("\"grant\":\"{id}\",\"employee\":\"{name}\",")
}

// Latin, Cyrillic, three kinds of digits, punctuation, direction marks and an override.
const other_chars = "Az\u{416}1\u{661}\u{6f1}-!  \u{200e}\u{200f}\u{202e}"

const right_to_left_letters =
  "\u{5d0}\u{5d1}\u{633}\u{710}\u{780}\u{7ca}\u{fb20}\u{fefb}\u{10900}\u{1e900}"

fn draw_name(edit rng: Rng) -> Name {
  var chars = other_chars.char_list()
  if rng.below(2) == 0 { chars.append(right_to_left_letters.char_list()) }
  loop {
    var text = ""
    for _ in 0..=rng.below(10) { text.push_char(chars[rng.below(chars.size)]) }
    if Name.of(text) is some(name) { return name }
  }
}

test "every cell is seen under its heading, and reads as it would alone" (seed: u64) {
  var rng = random.new(seed)
  printed = as_table(statement_of(draw_name(edit rng), draw_name(edit rng)))
  [_, headings, line, _] = printed.lines() else panic("there's one grant")
  if not bidi_model.has_right_to_left(line) { expect printed == without_marks(printed) }

  // Every character that's left takes up one column.
  chars = without_marks(line).char_list().map(char => "{char}")
  employee = headings.cut_text("Employee").0.size
  granted = headings.cut_text("Granted").0.size
  numbers = chars[granted..].join("")
  expect numbers
    == "   4800    2300      2500         1300       1000        0          0  2026-01-15"
  expect laid_out(line, guesses: each(false, true))
    == laid_out(chars[..employee].join("")) + laid_out(chars[employee..granted].join("")) + numbers
}

test "a table with no right-to-left characters has no marks" {
  name = each("Jos\u{e9}", "\u{674e}\u{660e}", "A\u{feff}nn", "Ann\u{200f}", "\u{6f1}\u{6f2}")
  printed = as_table(statement_of(name, name))
  expect printed == without_marks(printed)
}
