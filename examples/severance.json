{
  "grants": [
    {
      "id": "A-1", "employee": "Ann", "shares": 4800,
      "granted": "2024-01-15", "expires": "2034-01-14",
      "tranches": [{"shares": 4800, "months": 48, "cliff": 12}]
    }
  ],
  "events": [
    {"type": "departure", "date": "2025-09-30", "employee": "Ann", "reason": "dismissed"},
    {"type": "acceleration", "date": "2025-09-30", "grant": "A-1", "vests": {"months": 6}},
    {"type": "extension", "date": "2025-09-30", "grant": "A-1", "through": "2026-09-30"},
    {"type": "exercise", "date": "2026-06-01", "grant": "A-1", "shares": 2000}
  ]
}
