{
  "machines": 3,
  "systems": [
    {"name": "ledger\u200b", "machines": 2, "startup": "10m", "cutoff": "2m", "copy_age": "1m"},
    {"name": "cards", "machines": 1, "startup": "5m", "cutoff": "2m", "copy_age": "1m", "depends_on": ["\ufeff Led\u00adger"]}
  ],
  "functions": [
    {"name": "Cash", "needs": ["ledger"], "deadline": "1h"},
    {"name": "Card payments", "needs": ["cards\u2060"], "deadline": "1h"}
  ]
}
