{
  "machines": 1,
  "systems": [
    {"name": "ledger", "machines": 1, "startup": "10m", "cutoff": "2m", "copy_age": "1m"}
  ],
  "functions": [
    {"name": "Cash", "needs": [], "deadline": "1h"}
  ]
}
