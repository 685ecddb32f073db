{
  "machines": 4,
  "systems": [
    {"name": "database", "machines": 1, "startup": "30m", "cutoff": "1m", "copy_age": "1m"},
    {"name": "portal", "machines": 1, "startup": "1h", "cutoff": "2m", "copy_age": "1m", "warm": true, "depends_on": ["database"]},
    {"name": "cards", "machines": 1, "startup": "1h", "cutoff": "30m", "copy_age": "1m", "warm": true, "depends_on": ["database"]},
    {"name": "loans", "machines": 1, "startup": "1h", "cutoff": "40m", "copy_age": "1m", "warm": true, "depends_on": ["database"]}
  ],
  "functions": [
    {"name": "Banking", "needs": ["portal", "cards", "loans"], "deadline": "1h"}
  ]
}
