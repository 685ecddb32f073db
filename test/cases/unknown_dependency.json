{
  "machines": 9,
  "systems": [
    {"name": "ledger", "machines": 1, "startup": "1m", "cutoff": "1m", "copy_age": "0s", "depends_on": ["vault"]}
  ],
  "functions": [
    {"name": "Cash", "needs": ["ledger"], "deadline": "1h"}
  ]
}
