{
  "machines": 6,
  "systems": [
    {"name": "ledger", "machines": 6, "startup": "25m", "cutoff": "4m", "copy_age": "5s", "warm": "yes"}
  ],
  "functions": [
    {"name": "Cash", "needs": ["ledger"], "deadline": "1h"}
  ]
}
