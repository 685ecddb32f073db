{
  "machines": 8,
  "systems": [
    {"name": "core", "machines": 6, "startup": "10m", "cutoff": "1m", "copy_age": "1m"},
    {"name": "directory", "machines": 1, "startup": "10m", "cutoff": "1m", "copy_age": "5m"},
    {"name": "mail", "machines": 1, "startup": "15m", "cutoff": "1m", "copy_age": "2m", "depends_on": ["directory"]}
  ],
  "functions": [
    {"name": "Payments", "needs": ["core"], "deadline": "1h"},
    {"name": "Messages", "needs": ["mail"], "deadline": "1h"}
  ],
  "aftershocks": [
    {"at": "1h", "machines_lost": 1},
    {"at": "2h", "machines_lost": 2}
  ]
}
