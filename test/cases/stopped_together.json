{
  "machines": 3,
  "systems": [
    {"name": "portal", "machines": 1, "startup": "5m", "cutoff": "1m", "copy_age": "1m", "depends_on": ["database", "proxy"]},
    {"name": "proxy", "machines": 1, "startup": "0s", "cutoff": "1m", "copy_age": "0s", "depends_on": ["database"]},
    {"name": "database", "machines": 1, "startup": "10m", "cutoff": "1m", "copy_age": "15m"}
  ],
  "functions": [
    {"name": "Online banking", "needs": ["portal"], "deadline": "1h"}
  ],
  "aftershocks": [
    {"at": "1h", "machines_lost": 1}
  ]
}
