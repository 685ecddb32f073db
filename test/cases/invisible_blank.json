{
  "machines": 1,
  "systems": [
    {"name": "ledger", "machines": 1, "startup": "10m", "cutoff": "2m", "copy_age": "1m"}
  ],
  "functions": [
    {"name": "\u200b \u200b", "needs": ["ledger"], "deadline": "1h"}
  ]
}
