#!/bin/sh
# Uses the library as its users do: a project of its own adds it, builds a ledger with every kind of
# term and event, and reads the statement and a refusal.
set -e

library=$(cd "$(dirname "$0")/.." && pwd)
scratch=$(mktemp -d)
trap 'rm -rf "$scratch"' EXIT
cd "$scratch"

stet new payroll tool empty > /dev/null
cd payroll
stet add "$library" acme/vesting

cat > src/main.stet <<'END'
import time { Date }
import acme/vesting {
  Acceleration, Cancellation, Condition, Departure, DoubleTrigger, Exercise, Extension, Grant,
  Leave, Ledger, Milestone, Sale, SingleTrigger, Tranche, Windows,
}

fn date(text: Str) -> Date { Date.parse(text) else panic("the date is valid") }

fn main() {
  condition = Condition { milestone: "launch" }
  grant = Grant {
    id: "G1",
    employee: "Ann",
    shares: 4800,
    granted: date("2024-01-15"),
    expires: date("2034-01-14"),
    tranches: [Tranche { shares: 4800, months: 48, cliff: 12, condition }],
    windows: Windows { dismissed: :days(30) },
    single_trigger: SingleTrigger { vests: :months(6) },
    double_trigger: DoubleTrigger { vests: :percent(50), after_sale: :months(12) },
  }

  var ledger = Ledger {
    grants: [grant],
    events: [
      :leave(Leave { date: date("2024-03-01"), through: date("2024-03-10"), employee: "Ann" }),
      :milestone(Milestone { date: date("2024-06-01"), name: "launch" }),
      :sale(Sale { date: date("2025-01-01") }),
      :departure(Departure { date: date("2025-02-20"), employee: "Ann", reason: :dismissed }),
      :exercise(Exercise { date: date("2025-03-01"), grant: "G1", shares: 1000 }),
    ],
  }

  standing = ledger.statement(date("2025-03-01")).standings[0]
  next_change = standing.next_change else panic("the window has yet to close")
  Console.print("{standing.position.exercisable} of {standing.position.vested()}, {next_change}")

  ledger.events.push(:exercise(Exercise { date: next_change, grant: "G1", shares: 1 }))
  _ = ledger.statement(next_change) catch refused {
    if refused.reason is :window_closed(last_day) { Console.print("closed after {last_day}") }
  }

  left = date("2025-02-20")
  ledger.events.append([
    :acceleration(Acceleration { date: left, grant: "G1", vests: :months(2) }),
    :extension(Extension { date: left, grant: "G1", through: date("2026-02-20") }),
    :cancellation(Cancellation { date: date("2025-12-31"), grant: "G1", includes_vested: true }),
  ])
  position = ledger.statement(date("2026-01-01")).standings[0].position
  Console.print("{position.expired} of {position.vested()} expired")
}
END

# Ann serves 12 months and the sale adds 6, for 1,800 shares. Her dismissal adds half of the rest.
# With two more months from the board, she has 2,000 before that half is added.
stet run src/main.stet > out
diff - out <<'END'
2300 of 3300, 2025-03-23
closed after 2025-03-22
2399 of 3400 expired
END
