{
  "machines": 1,
  "systems": [
    {"name": "ledger", "machines": 1, "startup": "10m", "cutoff": "2m", "copy_age": "1m", "cutoff_fault": ["no_answer"]}
  ],
  "functions": [
    {"name": "Cash", "needs": ["ledger"], "deadline": "1h"}
  ]
}
