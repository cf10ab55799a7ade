{
  "grants": [
    {
      "id": "A-1", "employee": "Ann", "shares": 4800,
      "granted": "2024-01-15", "expires": "2034-01-14",
      "tranches": [{"shares": 4800, "months": 48, "cliff": 12}]
    }
  ],
  "events": [
    {"type": "exercise", "date": "2025-06-01", "grant": "A-1", "shares": 1000}
  ]
}
