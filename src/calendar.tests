import ./samples { day }

expect first_day == day("0000-01-01") and last_day == day("9999-12-31")

test "a period ends that many days or months later" {
  expect Period.days(0).end(day("2025-01-31")) == day("2025-01-31")
  expect Period.days(90).end(day("2025-01-31")) == day("2025-05-01")
  expect Period.months(1).end(day("2025-01-31")) == day("2025-02-28")
  expect Period.months(12).end(day("2024-02-29")) == day("2025-02-28")
}

test "a period that outlasts the calendar ends with it" {
  expect each(Period.days(90), Period.months(3)).end(day("9999-12-01")) == last_day
}

test "a short month has its anniversary on its last day" {
  start = day("2024-01-31")
  expect whole_months(start, day("2024-02-28")) == 0
  expect whole_months(start, day("2024-02-29")) == 1
  expect whole_months(start, day("2024-03-30")) == 1
  expect whole_months(start, day("2024-03-31")) == 2
}

test "a month is counted on the day that it ends, from any start" {
  for start in day("2023-12-01")..day("2025-01-01") {
    for months in 1..=50 {
      end = Period.months(months).end(start)
      expect whole_months(start, end) == months
      expect whole_months(start, end - 1) == months - 1
    }
  }
}
