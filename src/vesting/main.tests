// These tests run the real main on a simulated machine.
import server/scenarios { CommandResult, run_command }
import ../samples { date }

const example: [u8] = embed "../../examples/acme.json"
const severance: [u8] = embed "../../examples/severance.json"
const estate: [u8] = embed "../../examples/estate.json"

const small_ledger = `
  {
    "grants": [{
      "id": "G1", "employee": "Ann", "shares": 4800,
      "granted": "2024-01-15", "expires": "2034-01-14",
      "tranches": [{"shares": 4800, "months": 48, "every": 1, "cliff": 12}]
    }],
    "events": [{"type": "exercise", "date": "2025-03-01", "grant": "G1", "shares": 1000}]
  }
  `

fn with_tool(scene: fn()) {
  scenarios.run(main, autostart: false, files: [("small.json", small_ledger)], scene)
}

// Expects the small ledger to be refused once one piece of its text is replaced.
fn expect_refused(right: Str, wrong: Str, message: Str) {
  expect run_command("- --as-of 2025-06-30", input: small_ledger.replace(right, wrong))
    == CommandResult { exit_code: 1, stderr: "vesting: {message}\n" }
}

test "a statement is printed as a table" with scenarios {
  stdout = """
    As of 2025-06-30
    Grant  Employee  Granted  Vested  Unvested  Exercisable  Exercised  Expired  Forfeited  Next change
    G1     Ann          4800    1700      3100          700       1000        0          0  2025-07-15
    Total               4800    1700      3100          700       1000        0          0  2025-07-15

    """
  with_tool(() => {
    expect run_command("small.json --as-of 2025-06-30") == CommandResult { stdout }
    expect run_command("- --as-of 2025-06-30", input: small_ledger) == CommandResult { stdout }
  })
}

test "the example with three employees" with scenarios {
  stdout = """
    As of 2026-01-01
    Grant  Employee  Granted  Vested  Unvested  Exercisable  Exercised  Expired  Forfeited  Next change
    A-1    Ann          4800    2200      2600         1200       1000        0          0  2026-01-14
    B-1    Bob          6000    3750      2250         3750          0        0          0  2026-03-01
    C-1    Cy           2400     900         0            0        500      400       1500  never
    Total              13200    6850      4850         4950       1500      400       1500  2026-01-14

    """
  with_tool(() => {
    expect run_command("- --as-of 2026-01-01", input: example) == CommandResult { stdout }
  })

  statement = vesting.Ledger.from_json(example).statement(date("2026-01-01"))
  expect statement.standings[0].position.exercisable == 1200
}

test "the README's severance" with scenarios {
  stdout = """
    As of 2026-09-30
    Grant  Employee  Granted  Vested  Unvested  Exercisable  Exercised  Expired  Forfeited  Next change
    A-1    Ann          4800    2600         0          600       2000        0       2200  2026-10-01
    Total               4800    2600         0          600       2000        0       2200  2026-10-01

    """
  with_tool(() => {
    expect run_command("- --as-of 2026-09-30", input: severance) == CommandResult { stdout }
  })
}

test "a statement is printed as JSON" with scenarios {
  stdout = `{"as_of":"2034-01-15","standings":[{"grant":"G1","employee":"Ann","position":`
    + `{"granted":4800,"unvested":0,"exercisable":0,"exercised":1000,"expired":3800,"forfeited":0},`
    + `"next_change":null}],"next_change":null}`
    + "\n"
  with_tool(() => {
    expect run_command("small.json --as-of 2034-01-15 --json") == CommandResult { stdout }
  })
}

test "a mistake in the ledger is named, and nothing is printed" with scenarios {
  with_tool(() => {
    expect_refused(
      "1000",
      "1301",
      `events[0], grant "G1": only 1,300 shares can be exercised on that date`,
    )
    expect_refused("1000", "-1", `"events[0].shares": must be at least 1`)
    expect_refused("1000", "0.5", `"events[0].shares": must be a whole number`)
    expect_refused(
      "cliff",
      "clif",
      `"grants[0].tranches[0]": line 5: clif isn't allowed here. Did you mean cliff?`,
    )
    expect_refused(`"every": 1`, `"every": 0`, `"grants[0].tranches[0].every": must be at least 1`)
    expect_refused(
      "2025-03-01",
      "2025-02-29",
      `"events[0].date": must be a date, such as 2026-01-02`,
    )
    expect_refused("2034", "2023", `"grants[0]": expires before it's granted`)
    expect_refused("Ann", " ", `"grants[0].employee": can't be blank`)
  })
}

test "a wrong command line or a missing file exits with 2" with scenarios {
  with_tool(() => {
    expect run_command("x --as-of 2025-06-30")
      == CommandResult { exit_code: 2, stderr: "vesting: \"x\": no such file or folder\n" }
    expect run_command("small.json").exit_code == 2
    expect run_command("small.json --as-of tomorrow").exit_code == 2
  })
}

// Returns a grant as JSON. It vests 4,800 shares over four years, with a one-year cliff.
fn plain_grant(id: Str, employee: Str, granted: Str = "2024-01-15") -> Text {
  """
    \{"id": "{id}", "employee": {json.quote(employee)}, "shares": 4800, "granted": "{granted}",
    "expires": "2034-01-14", "tranches": [\{"shares": 4800, "months": 48, "cliff": 12}]}
    """
}

fn run_ledger(grants: [Text], events: Str = "") -> CommandResult {
  input = "\{\"grants\": [{grants.join(", ")}], \"events\": [{events}]}"
  run_command("- --as-of 2026-01-15", input: input)
}

test "a stray space doesn't make a second Ann" with scenarios {
  stderr = "vesting: \"grants[1].employee\": can't begin or end with white space\n"
  with_tool(() => {
    for name in ["Ann ", " Ann", "Ann\t", "Ann\u{a0}"] {
      expect run_ledger([plain_grant("A-1", "Ann"), plain_grant("A-2", name)])
        == CommandResult { exit_code: 1, stderr }
    }

    for name in ["Ann Lee", "ann"] {
      expect run_ledger([plain_grant("A-1", "Ann"), plain_grant("A-2", name)]).exit_code == 0
    }
  })
}

test "a leave with no end doesn't freeze a later job" with scenarios {
  grants = [plain_grant("A-1", "Ann", "2020-01-15"), plain_grant("A-2", "Ann")]
  events = `
    {"type": "departure", "date": "2021-06-30", "employee": "Ann", "reason": "resigned"},
    {"type": "leave", "date": "2021-07-01", "employee": "Ann"}
    `
  stderr = "vesting: events[1]: the leave has no end, and is dated before its job's first day, "
    + "2024-01-15: add `through`, or date the leave from that day\n"
  with_tool(() => {
    expect run_ledger(grants, events) == CommandResult { exit_code: 1, stderr }
  })
}

test "a decision that's refused is named by its index, and nothing is printed" with scenarios {
  dismissal =
    `{"type": "departure", "date": "2025-09-30", "employee": "Ann", "reason": "dismissed"}`
  (decision, message) = each(
    (
      `{"type": "acceleration", "date": "2025-10-01", "grant": "A-1", "vests": {"months": 6}}`,
      "the employee had left: date the acceleration on the last day of service, 2025-09-30",
    ),
    (
      `{"type": "extension", "date": "2025-12-30", "grant": "A-1", "through": "2026-09-30"}`,
      "the last day to exercise was 2025-12-29",
    ),
    (
      `{"type": "extension", "date": "2025-10-15", "grant": "A-1", "through": "2025-10-14"}`,
      "the extension's `through` is before its date",
    ),
    (
      `{"type": "cancellation", "date": "2034-01-15", "grant": "A-1"}`,
      "the grant's last day was 2034-01-14",
    ),
  )

  with_tool(() => {
    expect run_ledger([plain_grant("A-1", "Ann")], "{dismissal}, {decision}")
      == CommandResult { exit_code: 1, stderr: "vesting: events[1], grant \"A-1\": {message}\n" }
  })
}

test "the README's estate" with scenarios {
  stdout = """
    As of 2026-11-01
    Grant  Employee  Granted  Vested  Unvested  Exercisable  Exercised  Expired  Forfeited  Next change
    A-1    Ann          4800    2000         0          500       1500        0       2800  2026-11-02
    Total               4800    2000         0          500       1500        0       2800  2026-11-02

    """
  with_tool(() => {
    expect run_command("- --as-of 2026-11-01", input: estate) == CommandResult { stdout }
  })
}

test "a second death is named by its index, and nothing is printed" with scenarios {
  events = `
    {"type": "departure", "date": "2025-09-30", "employee": "Ann", "reason": "resigned"},
    {"type": "departure", "date": "2025-11-01", "employee": "Ann", "reason": "died"},
    {"type": "departure", "date": "2025-11-02", "employee": "Ann", "reason": "died"}
    `
  stderr = "vesting: events[2], grant \"A-1\": that employee had already left\n"
  with_tool(() => {
    expect run_ledger([plain_grant("A-1", "Ann")], events) == CommandResult { exit_code: 1, stderr }
  })
}

test "an invisible mark doesn't make a second Ann" with scenarios {
  stderr = `vesting: grants[1], grant "A-2": the employee "Ann\xe2\x80\x8e" and one in grants[0] `
    + "look the same, but are written differently\n"
  with_tool(() => {
    expect run_ledger([plain_grant("A-1", "Ann"), plain_grant("A-2", "Ann\u{200e}")])
      == CommandResult { exit_code: 1, stderr }
  })
}

test "a grant after a death is named, and nothing is printed" with scenarios {
  grants = [plain_grant("A-1", "Ann"), plain_grant("A-2", "Ann", "2025-11-02")]
  death = `{"type": "departure", "date": "2025-11-01", "employee": "Ann", "reason": "died"}`
  stderr = `vesting: grants[1], grant "A-2": `
    + "the grant is dated after its employee's death on 2025-11-01\n"
  with_tool(() => {
    expect run_ledger(grants, death) == CommandResult { exit_code: 1, stderr }
  })
}

test "two units are named, and nothing is printed" with scenarios {
  with_tool(() => {
    expect_refused(
      `"tranches"`,
      `"windows": {"died": {"days": 3, "months": 2}}, "tranches"`,
      `"grants[0].windows.died": takes days or months, not both`,
    )
  })
}
