{
  "machines": 7,
  "cutoff_attempts": 1,
  "systems": [
    {"name": "directory", "machines": 1, "startup": "5m", "cutoff": "1m", "copy_age": "5m"},
    {"name": "dealing desk", "machines": 3, "startup": "20m", "cutoff": "30m", "copy_age": "2m", "cutoff_faults": ["no_answer"]},
    {"name": "portal", "machines": 5, "startup": "25m", "cutoff": "2m", "copy_age": "15m"},
    {"name": "reports", "machines": 2, "startup": "10m", "cutoff": "2m", "copy_age": "1h"}
  ],
  "functions": [
    {"name": "Treasury", "needs": ["dealing desk", "directory"], "deadline": "2h"},
    {"name": "Online banking", "needs": ["portal"], "deadline": "1h"},
    {"name": "Reporting", "needs": ["reports", "directory"], "deadline": "8h"}
  ]
}
