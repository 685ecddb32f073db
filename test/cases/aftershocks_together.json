{
  "machines": 4,
  "systems": [
    {"name": "core", "machines": 3, "startup": "10m", "cutoff": "1m", "copy_age": "1m"},
    {"name": "mail", "machines": 1, "startup": "15m", "cutoff": "1m", "copy_age": "2m"}
  ],
  "functions": [
    {"name": "Payments", "needs": ["core"], "deadline": "1h"},
    {"name": "Messages", "needs": ["mail"], "deadline": "1h"}
  ],
  "aftershocks": [
    {"at": "1h", "machines_lost": 9},
    {"at": "10m", "machines_lost": 1},
    {"at": "10m", "machines_lost": 1}
  ]
}
