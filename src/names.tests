import ./events { Event }
import ./samples { counts, date, departure, milestone, usual_grant }
import ./terms { Condition, Grant, Tranche }
import ../vesting { Ledger }

fn grant_of(id: Str, employee: Str = "Ann") -> Grant { Grant { ..usual_grant(), id, employee } }

// The grant has a tranche for each milestone.
fn grant_needing(id: Str, milestones: [Str]) -> Grant {
  tranches = milestones.map(name => Tranche {
    shares: 4800,
    months: 48,
    condition: Condition { milestone: name },
  })

  Grant { ..grant_of(id), shares: 4800 * milestones.size, tranches }
}

fn refusal(grants: List<Grant>, events: List<Event> = []) -> Text {
  _ = Ledger { grants, events }.statement(date("2024-01-01")) catch refused { return "{refused}" }
  "none"
}

const alike = "look the same, but are written differently"

test "two employees can't look the same" {
  (first, second) = each(
    ("Ann", "Ann\u{200e}"),
    ("Ann", "A\u{ad}nn"),
    ("Ann", "An\u{200b}n"),
    ("Ann", "Ann \u{200e}"),
    ("Jos\u{e9}", "Jose\u{301}"),
    ("Ann Lee", "Ann\u{a0}Lee"),
    ("Ann Lee", "Ann  Lee"),
  )

  expect refusal([grant_of("A-1", first), grant_of("A-2", second)])
    == "grants[1], grant \"A-2\": the employee \"{second}\" and one in grants[0] {alike}"
}

test "two ids can't look the same" {
  id = "A-1\u{200e}"
  expect refusal([grant_of("A-1"), grant_of(id)])
    == "grants[1], grant \"{id}\": the id \"{id}\" and one in grants[0] {alike}"
}

test "two milestones can't look the same, even in one grant" {
  name = "launch\u{200e}"
  expect refusal([grant_needing("A-1", ["launch"]), grant_needing("A-2", [name])])
    == "grants[1], grant \"A-2\": the milestone \"{name}\" and one in grants[0] {alike}"
  expect refusal([grant_needing("A-1", ["launch", name])])
    == "grants[0], grant \"A-1\": the milestone \"{name}\" and one in grants[0] {alike}"
}

// Lists the counts of two grants, long after the first one's employee has resigned.
fn after_resigning(first: Str, second: Str) -> List<List<Int>> {
  ledger = Ledger {
    grants: [grant_of("A-1", first), grant_of("A-2", second)],
    events: [departure("2025-09-30", :resigned, first)],
  }

  ledger.statement(date("2028-02-01")).standings.map(standing => counts(standing.position))
}

test "case, an accent, a space or a letter of another script makes another person" {
  (first, second) =
    each(("Ann", "ann"), ("Jos\u{e9}", "Jose"), ("Ann Lee", "AnnLee"), ("Ann", "\u{410}nn"))
  expect after_resigning(first, second) == [[0, 0, 0, 2000, 2800], [0, 4800, 0, 0, 0]]
}

test "a name that's always written one way is one person" {
  expect after_resigning("Ann\u{200e}", "Ann\u{200e}")
    == [[0, 0, 0, 2000, 2800], [0, 0, 0, 2000, 2800]]
}

test "an id, an employee and a milestone can look like each other" {
  expect refusal([grant_needing("Ann\u{200e}", ["A\u{ad}nn"])]) == "none"
}

test "an event still has to match its name exactly" {
  grants: List<Grant> = [grant_needing("A-1", ["launch"])]
  expect refusal(grants, [departure("2025-09-30", :resigned, "Ann\u{200e}")])
    == "events[0]: that employee has no grant by that date"
  expect refusal(grants, [milestone("2025-09-30", "launch\u{200e}")])
    == "events[0]: no grant has a condition with that milestone"
}
