import ./ledgers { ledger_of, next_change, on }
import ./samples { date, grant_of, leave }

test "a leave puts off each installment from a month's end by its own days" {
  ledger = ledger_of([leave("2024-06-01", "2024-06-10")], grant_of("G1", granted: "2024-01-31"))
  expect on(ledger, "2025-02-09") == [4800, 0, 0, 0, 0]
  expect on(ledger, "2025-02-10") == [3600, 1200, 0, 0, 0]
  expect next_change(ledger, "2025-02-10") == date("2025-03-10")
  expect on(ledger, "2025-03-10") == [3500, 1300, 0, 0, 0]
  expect next_change(ledger, "2025-03-10") == date("2025-04-10")
}
