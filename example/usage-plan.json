{
  "name": "2026-q4-usage",
  "epsilon": 0.5,
  "tables": [
    {"name": "logins", "cap": 4},
    {"name": "people", "cap": 1, "from": "logins"}
  ],
  "states": [
    {"name": "Ohio", "districts": ["North", "South"]},
    {"name": "Utah", "districts": ["East", "West"]}
  ]
}
