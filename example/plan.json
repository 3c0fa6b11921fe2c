{
  "name": "2026-q4",
  "epsilon": 1,
  "tables": [
    {"name": "logins", "cap": 10, "weight": 3},
    {"name": "forms", "cap": 2}
  ],
  "states": [
    {"name": "Ohio", "districts": ["North", "South"]},
    {"name": "Utah", "districts": ["East", "West"]}
  ]
}
