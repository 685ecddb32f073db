{
  "machines": 10,
  "systems": [
    {"name": "portal", "machines": 3, "startup": "30m", "cutoff": "2m", "copy_age": "1m", "depends_on": ["Sign-In", "ledger", " ledger "]},
    {"name": "sign-in", "machines": 1, "startup": "10m", "cutoff": "2m", "copy_age": "5m", "depends_on": ["database"]},
    {"name": "ledger", "machines": 2, "startup": "25m", "cutoff": "2m", "copy_age": "5s", "depends_on": ["database"]},
    {"name": "database", "machines": 4, "startup": "20m", "cutoff": "2m", "copy_age": "15m", "depends_on": []}
  ],
  "functions": [
    {"name": "Online banking", "needs": ["portal"], "deadline": "1h"},
    {"name": "Staff access", "needs": ["sign-in"], "deadline": "30m"}
  ]
}
