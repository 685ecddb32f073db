{
  "machines": 6,
  "systems": [
    {"name": "ledger", "machines": 3, "startup": "5m", "cutoff": "10m", "copy_age": "30s", "cutoff_faults": ["no_answer"]},
    {"name": "cards", "machines": 2, "startup": "15m", "cutoff": "1m", "copy_age": "10s", "depends_on": ["ledger"]},
    {"name": "reports", "machines": 1, "startup": "5m", "cutoff": "2m", "copy_age": "1h", "depends_on": ["cards", "ledger"]}
  ],
  "functions": [
    {"name": "Cash", "needs": ["cards"], "deadline": "30m"},
    {"name": "Reporting", "needs": ["reports"], "deadline": "8h"}
  ],
  "aftershocks": [
    {"at": "25m", "machines_lost": 1}
  ]
}
