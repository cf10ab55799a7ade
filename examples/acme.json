{
  "grants": [
    {
      "id": "A-1", "employee": "Ann", "shares": 4800,
      "granted": "2024-01-15", "expires": "2034-01-14",
      "tranches": [{"shares": 4800, "months": 48, "cliff": 12}]
    },
    {
      "id": "B-1", "employee": "Bob", "shares": 6000,
      "granted": "2024-03-01", "expires": "2034-02-28",
      "tranches": [
        {"shares": 4000, "months": 48, "every": 3, "cliff": 12},
        {"shares": 2000, "months": 0, "condition": {"milestone": "launch", "deadline": "2025-12-31"}}
      ],
      "double_trigger": {
        "vests": {"percent": 100}, "before_sale": {"months": 3}, "after_sale": {"months": 12}
      }
    },
    {
      "id": "C-1", "employee": "Cy", "shares": 2400,
      "granted": "2024-02-01", "vesting_start": "2023-11-01", "expires": "2034-01-31",
      "tranches": [{"shares": 2400, "months": 48, "cliff": 12}],
      "windows": {"resigned": {"days": 30}},
      "single_trigger": {"vests": {"months": 12}}
    }
  ],
  "events": [
    {"type": "leave", "date": "2024-06-01", "through": "2024-06-30", "employee": "Ann"},
    {"type": "exercise", "date": "2025-03-01", "grant": "A-1", "shares": 1000},
    {"type": "departure", "date": "2025-05-10", "employee": "Cy", "reason": "resigned"},
    {"type": "exercise", "date": "2025-06-01", "grant": "C-1", "shares": 500},
    {"type": "milestone", "date": "2025-09-15", "name": "launch"},
    {"type": "sale", "date": "2026-02-01"},
    {"type": "departure", "date": "2026-05-20", "employee": "Bob", "reason": "dismissed"}
  ]
}
