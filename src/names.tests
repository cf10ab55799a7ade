import random { Rng }
import ./ledgers { all_on, refusal }
import ./samples { departure, grant_of, milestone, usual_grant }
import ./terms { Condition, Tranche }
import ../vesting { Ledger }

// The grant has a tranche for each milestone.
fn grant_needing(id: Str, milestones: [Str]) -> Grant {
  tranches = milestones.map(name => Tranche {
    shares: 4800,
    months: 48,
    condition: Condition { milestone: name },
  })

  Grant { ..grant_of(id), shares: 4800 * milestones.size, tranches }
}

const alike = "look the same, but are written differently"

test "two employees can't look the same" {
  (first, second) = each(
    ("Ann", "Ann\u{200e}"),
    ("Ann", "A\u{ad}nn"),
    ("Ann", "An\u{200b}n"),
    ("Ann", "Ann \u{200e}"),
    ("Jos\u{e9}", "Jose\u{301}"),
    ("Ann Lee", "Ann\u{a0}Lee"),
    ("Ann Lee", "Ann  Lee"),
  )

  expect refusal(Ledger { grants: [grant_of("A-1", first), grant_of("A-2", second)] })
    == "grants[1], grant \"A-2\": the employee \"{second}\" and one in grants[0] {alike}"
}

test "two ids can't look the same" {
  id = "A-1\u{200e}"
  expect refusal(Ledger { grants: [grant_of("A-1"), grant_of(id)] })
    == "grants[1], grant \"{id}\": the id \"{id}\" and one in grants[0] {alike}"
}

test "two milestones can't look the same, even in one grant" {
  name = "launch\u{200e}"
  grants: List<Grant> = [grant_needing("A-1", ["launch"]), grant_needing("A-2", [name])]
  expect refusal(Ledger { grants })
    == "grants[1], grant \"A-2\": the milestone \"{name}\" and one in grants[0] {alike}"
  expect refusal(Ledger { grants: [grant_needing("A-1", ["launch", name])] })
    == "grants[0], grant \"A-1\": the milestone \"{name}\" and one in grants[0] {alike}"
}

// Lists the counts of two grants, long after the first one's employee has resigned.
fn after_resigning(first: Str, second: Str) -> List<List<Int>> {
  ledger = Ledger {
    grants: [grant_of("A-1", first), grant_of("A-2", second)],
    events: [departure("2025-09-30", :resigned, first)],
  }

  all_on(ledger, "2028-02-01")
}

test "case, an accent, a space or a letter of another script makes another person" {
  (first, second) =
    each(("Ann", "ann"), ("Jos\u{e9}", "Jose"), ("Ann Lee", "AnnLee"), ("Ann", "\u{410}nn"))
  expect after_resigning(first, second) == [[0, 0, 0, 2000, 2800], [0, 4800, 0, 0, 0]]
}

test "a name that's always written one way is one person" {
  expect after_resigning("Ann\u{200e}", "Ann\u{200e}")
    == [[0, 0, 0, 2000, 2800], [0, 0, 0, 2000, 2800]]
}

test "an id, an employee and a milestone can look like each other" {
  expect refusal(Ledger { grants: [grant_needing("Ann\u{200e}", ["A\u{ad}nn"])] }) == "none"
}

test "an event still has to match its name exactly" {
  grants: List<Grant> = [grant_needing("A-1", ["launch"])]
  expect refusal(Ledger { grants, events: [departure("2025-09-30", :resigned, "Ann\u{200e}")] })
    == "events[0]: that employee has no grant by that date"
  expect refusal(Ledger { grants, events: [milestone("2025-09-30", "launch\u{200e}")] })
    == "events[0]: no grant has a condition with that milestone"
}

// Each of these is one thing that a reader sees, with the ways in which it can be written.
const glyphs: List<List<Text>> = [
  ["e"],
  ["E"],
  ["\u{e9}", "e\u{301}", "e\u{341}"],
  ["\u{1ec7}", "e\u{323}\u{302}", "e\u{302}\u{323}", "\u{ea}\u{323}"],
  ["\u{d55c}", "\u{1112}\u{1161}\u{11ab}"],
  ["K", "\u{212a}"],
  ["\u{ff2b}"],  // This is a wide K, which only resembles the one above.
]

const spaces: List<Text> = [" ", "  ", "\t", "\n", "\u{a0}", "\u{2003} ", "\u{3000}"]

const invisibles: List<Text> = [
  "\u{ad}",
  "\u{34f}",
  "\u{200b}",
  "\u{200d}",
  "\u{200f}",
  "\u{202e}",
  "\u{3164}",
  "\u{fe0f}",
  "\u{feff}",
  "\u{e0041}",
]

fn pick(edit rng: Rng, choices: [Text]) -> Text { choices[rng.below(choices.size)] }

// Draws what a reader sees, which is one or two words of one or two glyphs.
fn draw_words(edit rng: Rng) -> List<List<Int>> {
  List.filled_by(
    1 + rng.below(2),
    _ => List.filled_by(1 + rng.below(2), _ => rng.below(glyphs.size)),
  )
}

// Draws one of the ways to write those words.
fn draw_spelling(edit rng: Rng, words: [List<Int>]) -> Text {
  var plain = ""
  for at, word in words {
    if at > 0 { plain.add(pick(edit rng, spaces)) }
    for glyph in word { plain.add(pick(edit rng, glyphs[glyph])) }
  }

  // A name can only have white space at an end if that's hidden behind a mark.
  var name = if rng.below(4) == 0 { "\u{200e}{pick(edit rng, spaces)}" } else { "" }
  for char in plain.chars {
    if not name.is_empty() and rng.below(4) == 0 { name.add(pick(edit rng, invisibles)) }
    name.push_char(char)
  }

  if rng.below(4) == 0 { name.add("{pick(edit rng, spaces)}\u{200e}") }
  name
}

test "a ledger is refused just if one name is written in two ways" (seed: u64) {
  var rng = random.new(seed)
  kind = each(NameKind.all)
  words = draw_words(edit rng)
  other_words = if rng.below(2) == 0 { copy words } else { draw_words(edit rng) }
  spellings = [draw_spelling(edit rng, words), draw_spelling(edit rng, other_words)]

  var grants = List.filled_by(4, at => grant_needing("A-{at}", ["launch", "profit"]))
  first = rng.below(2)
  second = 2 + rng.below(2)
  for at, name in spellings {
    edit grant = grants[[first, second][at]]
    match kind {
      :id => grant.id = name
      :employee => grant.employee = name
      :milestone => grant.tranches[rng.below(2)].condition = Condition { milestone: name }
    }
  }

  message = refusal(Ledger { grants })
  if spellings[0] == spellings[1] and kind is :id {
    expect message.ends_with("an earlier grant has the same id")
  } else if spellings[0] != spellings[1] and words == other_words {
    expect message.starts_with("grants[{second}]")
    expect message.ends_with("one in grants[{first}] {alike}")
  } else {
    expect message == "none"
  }
}

test "names that differ in any other way are other people's" {
  other = grant_of("G2", each("Ann Lee", "ann"))
  ledger = Ledger { grants: [usual_grant(), other], events: [departure("2025-01-15", :resigned)] }
  expect all_on(ledger, "2028-01-15") == [[0, 0, 0, 1200, 3600], [0, 4800, 0, 0, 0]]
}
