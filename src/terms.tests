import ./ledgers { reading_error }

test "the first year's installments wait for the cliff" {
  tranche = Tranche { shares: 4800, months: 48, cliff: 12 }
  expect [0, 11, 12, 13, 47, 48, 49].map(served => tranche.scheduled(served))
    == [0, 0, 1200, 1300, 4700, 4800, 4800]
}

test "fractions of a share are carried to later installments" {
  tranche = Tranche { shares: 10, months: 12, every: 3 }
  expect [2, 3, 5, 6, 9, 12].map(served => tranche.scheduled(served)) == [0, 2, 2, 5, 7, 10]
}

test "the last installment may come after a shorter interval" {
  tranche = Tranche { shares: 100, months: 10, every: 4 }
  expect [4, 8, 9, 10].map(served => tranche.scheduled(served)) == [40, 80, 80, 100]
}

test "a tranche with no months vests all at once, at its cliff" {
  expect Tranche { shares: 7, months: 0 }.scheduled(0) == 7
  expect Tranche { shares: 7, months: 0, cliff: 6 }.scheduled(5) == 0
  expect Tranche { shares: 7, months: 0, cliff: 6 }.scheduled(6) == 7
}

test "the largest grant doesn't overflow" {
  expect Tranche { shares: Int.max_value(), months: 48 }.scheduled(24) == Int.max_value() / 2
}

const stray_space = "can't begin or end with white space"

test "a stray space is refused in an id, a milestone and an event" {
  expect reading_error(`"G1"`, `"A-1 "`) == "\"grants[0].id\": {stray_space}"
  expect reading_error(`"launch"`, `"launch "`)
    == "\"grants[0].tranches[0].condition.milestone\": {stray_space}"
  expect reading_error(`"Ann", "reason"`, `"Ann ", "reason"`)
    == "\"events[3].employee\": {stray_space}"
}

test "a name can begin or end with just those characters that aren't blank alone" {
  for code in 0..=0x10ffff {
    char = Char.of(u32(code)) else continue
    is_space = "{char}".is_blank()
    expect (Name.of("{char}é") is none) == is_space
    expect (Name.of("é{char}") is none) == is_space
    expect (Name.of("{char}") is none) == is_space
    expect Name.of("A{char}é") is not none
  }
}

test "every field that holds a name refuses white space at either end" {
  // Each name is found in the ledger's text by what comes before it.
  (field, before, name) = each(
    ("grants[0].id", `"id": `, "G1"),
    ("grants[0].employee", `"G1", "employee": `, "Ann"),
    ("grants[0].tranches[0].condition.milestone", `"milestone": `, "launch"),
    ("events[0].employee", `"2024-03-07", "employee": `, "Ann"),
    ("events[1].name", `"name": `, "launch"),
    ("events[3].employee", `"2024-06-01", "employee": `, "Ann"),
    ("events[4].grant", `"grant": `, "G1"),
    ("events[5].grant", `"2024-05-15", "grant": `, "G1"),
    ("events[6].grant", `"2024-06-15", "grant": `, "G1"),
    ("events[7].grant", `"2024-08-01", "grant": `, "G1"),
  )

  right = "{before}{json.quote(name)}"
  for space in " \t\n\u{b}\u{a0}\u{200b}\u{3000}\u{feff}".chars {
    for padded in ["{space}{name}", "{name}{space}"] {
      expect reading_error(right, "{before}{json.quote(padded)}") == "\"{field}\": {stray_space}"
    }

    expect reading_error(right, "{before}{json.quote("{space}")}") == "\"{field}\": can't be blank"
  }

  expect reading_error(right, "{before}\"\"") == "\"{field}\": can't be blank"
}
